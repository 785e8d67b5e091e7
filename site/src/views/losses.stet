import ../rules/ledger
import ../state/nights
import ./waterfall_chart { WaterfallChart }

pub view Losses() {
  <section class="part" aria-labelledby="losses">
    <header>
      <hgroup><h2 id="losses">"Where the minutes went"</h2></hgroup>
    </header>
    <WaterfallChart minutes={ledger.add_up(nights.accounts)}/>
  </section>
}
