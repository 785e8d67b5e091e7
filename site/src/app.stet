import browser
import widgets/tooltips
import ./views/headline { Headline }
import ./views/losses { Losses }
import ./views/masthead { Masthead }
import ./views/record_book { RecordBook }
import ./views/replay_panel { ReplayPanel }

view Page() {
  var scrolled_to = 0.0

  // Chromium scrolls the page back to fit its printout, and a story's is only a sheet or two long.
  fn keep_place_when_printing() {
    window.on_beforeprint(_ => @scrolled_to = window.scroll_y)
    window.on_afterprint(_ => window.scroll_to(top: @scrolled_to, behavior: :instant))
  }

  <div class="sheet" on.mount={keep_place_when_printing()}>
    <Masthead/>
    <main>
      <Headline/>
      <Losses/>
      <ReplayPanel/>
      <RecordBook/>
    </main>
    <tooltips.Tooltips/>
  </div>
}
