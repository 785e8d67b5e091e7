// The records that everything else on the page is worked out from.
import fields
import extra/data_table { Column, Query, column }
import widgets/tabs
import ../rules/logs
import ../state/nights
import ../words

table Book | label: Str {
  notices  | "Stop notices"
  counters | "Copy counters"
  speeds   | "Speed records"
  runs     | "Runs and pages"
}

pub view RecordBook() {
  var book = Book.notices

  <section class="part records" aria-labelledby="records">
    <header>
      <hgroup>
        <h2 id="records">"{words.weekday(nights.night.date)} night's records"</h2>
        <p>"The night's minutes are all worked out from these."</p>
      </hgroup>
    </header>
    <tabs.Tabs
      id="books"
      aria-label="Records"
      items={Book.all}
      selected={@book}
      on.select={@book = value}
    >
      view label(item) { {item.label} }
    </tabs.Tabs>
    <tabs.Panel id="books" key={nights.day}>
      match @book {
        :notices => <Notices/>
        :counters => <Counters/>
        :speeds => <Speeds/>
        :runs => <Runs/>
      }
    </tabs.Panel>
  </section>
}

view Notices() {
  live rows = nights.night.runs().flat_map(logs.notice_rows)
  live columns = [
    column("cause", "Cause", filter: true),
    column("reporter", "Reported by"),
    time_column("from", "Opened"),
    time_column("to", "Closed"),
    column("logged", "Minutes logged"),
    column("counted", "Minutes counted"),
  ]

  <p class="note">
    "The notices add up to " <b>{words.minutes(@rows.sum(row => row.logged))}</b> ", of which "
    <b>{words.minutes(@rows.sum(row => row.counted))}</b>
    " are counted. The rest overlap an earlier notice, fall in a wait for pages, or run on after copies, good or spoiled, were coming off the press."
  </p>
  <Log rows={@rows} id_of={row => row.id} columns={@columns} label="Stop notices" sort="from"/>
}

view Counters() {
  live columns = [
    time_column("at", "Read at"),
    column("printed", "Printed"),
    column("good", "Good"),
    column("spoiled", "Spoiled"),
    column("just_spoiled", "Spoiled that minute"),
    column("cause", "Why", filter: true),
  ]

  <p class="note">"The counters are read every minute, and start from zero with each edition."</p>
  <Log
    rows={nights.night.runs().flat_map(logs.counter_rows)}
    id_of={row => "{row.press}-{row.at}"}
    columns={@columns}
    label="Copy counters"
    sort="-at"
  />
}

view Speeds() {
  live columns = [
    time_column("from", "From"),
    time_column("to", "Until"),
    column("speed", "Copies an hour"),
    column("reason", "Why", filter: true),
  ]

  <p class="note">"There's a record each time that a press's speed was changed."</p>
  <Log
    rows={nights.night.runs().flat_map(logs.speed_rows)}
    id_of={row => "{row.press}-{row.from}"}
    columns={@columns}
    label="Speed records"
    sort="from"
  />
}

view Runs() {
  live columns = [
    column("crew", "Crew"),
    column("supplier", "Paper"),
    time_column("from", "Began"),
    time_column("to", "Ended"),
    time_column("pages_due", "Pages due"),
    time_column("pages_in", "Pages in"),
  ]

  <p class="note">"Late pages only cost time if the press was free before they came in."</p>
  <Log
    rows={nights.night.runs().map(logs.run_row)}
    id_of={row => row.edition}
    columns={@columns}
    label="Runs and pages"
    sort="from"
  />
}

// A time is kept as minutes into the shift, which a search shouldn't find.
fn time_column(field: Str, label: Str) -> Column {
  column(field, label, cell_class: "time", searchable: false)
}

// A table whose rows begin with their press and edition.
view Log<T: fields.Fields + Owned + Copy>(
  rows: List<T>,
  id_of: fn(T) -> Text,
  columns: [Column],
  label: Str,
  sort: Str,
) {
  var query = Query { page_size: 10 }

  // The search reads bare values, so the first column gives it the figures as they're drawn too.
  live all_columns = [
    column("press", "Press", filter: true, also_shows: ["shown"]),
    column("edition", "Edition", filter: true),
  ] + columns
  live table = data_table.table(
    rows,
    id_of,
    @all_columns,
    @query,
    default_sort: sort,
    on.query: @query = value,
  )

  <data_table.DataTable table={@table} label={label} cards={false}>
    view cell(row, field) {
      text = @table.cell_text(row, field)
      is_time = @table.column_for(field)?.cell_class == some("time")
      match text.to_int() {
        some(minute) if is_time => "{words.clock(minute)}"
        some(number) => "{number.with_commas()}"
        none => "{text}"
      }
    }
  </data_table.DataTable>
}
