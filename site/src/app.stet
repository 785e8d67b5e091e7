import ./views/headline { Headline }
import ./views/losses { Losses }
import ./views/masthead { Masthead }

view Page() {
  <div class="sheet">
    <Masthead/>
    <main>
      <Headline/>
      <Losses/>
    </main>
  </div>
}
