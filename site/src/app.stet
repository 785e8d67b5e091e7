import widgets/tooltips
import ./views/headline { Headline }
import ./views/losses { Losses }
import ./views/masthead { Masthead }
import ./views/record_book { RecordBook }
import ./views/replay_panel { ReplayPanel }

view Page() {
  <div class="sheet">
    <Masthead/>
    <main>
      <Headline/>
      <Losses/>
      <ReplayPanel/>
      <RecordBook/>
    </main>
    <tooltips.Tooltips/>
  </div>
}
