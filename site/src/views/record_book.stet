// The records that everything else on the page is worked out from.
import widgets/tabs
import ../rules/logs
import ../state/nights
import ../words
import ./log_table { LogTable, number_column, text_column, time_column }

table Book | label: Str {
  notices  | "Stop notices"
  counters | "Copy counters"
  speeds   | "Speed records"
  runs     | "Runs and pages"
}

pub view RecordBook() {
  var book = Book.notices

  <section class="part records" aria-labelledby="records">
    <header>
      <hgroup>
        <h2 id="records">"{words.weekday(nights.night.date)} night's records"</h2>
        <p>"The night's minutes are all worked out from these."</p>
      </hgroup>
    </header>
    <tabs.Tabs
      id="books"
      aria-label="Records"
      items={Book.all}
      selected={@book}
      on.select={@book = value}
    >
      view label(item) { {item.label} }
    </tabs.Tabs>
    <tabs.Panel id="books" key={nights.day}>
      match @book {
        :notices => <Notices/>
        :counters => <Counters/>
        :speeds => <Speeds/>
        :runs => <Runs/>
      }
    </tabs.Panel>
  </section>
}

view Notices() {
  live rows = nights.night.runs().flat_map(logs.notice_rows)
  live columns = [
    text_column("cause", "Cause", filter: true),
    text_column("reporter", "Reported by"),
    time_column("from", "Opened"),
    time_column("to", "Closed"),
    number_column("logged", "Minutes logged"),
    number_column("counted", "Minutes counted"),
  ]

  <p class="note">
    "The notices add up to " <b>{words.minutes(@rows.sum(row => row.logged))}</b> ", of which "
    <b>{words.minutes(@rows.sum(row => row.counted))}</b>
    " are counted. The rest overlap an earlier notice, fall in a wait for pages, or run on after copies, good or spoiled, were coming off the press."
  </p>
  <LogTable rows={@rows} id_of={row => row.id} columns={@columns} label="Stop notices" sort="from"/>
}

view Counters() {
  live columns = [
    time_column("at", "Read at"),
    number_column("printed", "Printed"),
    number_column("good", "Good"),
    number_column("spoiled", "Spoiled"),
    number_column("just_spoiled", "Spoiled that minute"),
    text_column("cause", "Why", filter: true),
  ]

  <p class="note">"The counters are read every minute, and start from zero with each edition."</p>
  <LogTable
    rows={nights.night.runs().flat_map(logs.counter_rows)}
    id_of={row => "{row.press}-{row.at}"}
    columns={@columns}
    label="Copy counters"
    sort="-at"
  />
}

view Speeds() {
  live columns = [
    time_column("from", "From"),
    time_column("to", "Until"),
    number_column("speed", "Copies an hour"),
    text_column("reason", "Why", filter: true),
  ]

  <p class="note">"There's a record each time that a press's speed was changed."</p>
  <LogTable
    rows={nights.night.runs().flat_map(logs.speed_rows)}
    id_of={row => "{row.press}-{row.from}"}
    columns={@columns}
    label="Speed records"
    sort="from"
  />
}

view Runs() {
  live columns = [
    text_column("crew", "Crew"),
    text_column("supplier", "Paper"),
    time_column("from", "Began"),
    time_column("to", "Ended"),
    time_column("pages_due", "Pages due"),
    time_column("pages_in", "Pages in"),
  ]

  <p class="note">"Late pages only cost time if the press was free before they came in."</p>
  <LogTable
    rows={nights.night.runs().map(logs.run_row)}
    id_of={row => row.edition}
    columns={@columns}
    label="Runs and pages"
    sort="from"
  />
}
