// A table of records. `written` alone says how a figure is written, both for its cell and for the
// search, so a column is always found by what it shows.
import fields
import extra/data_table { Column, Query }
import ../words

type Format = text | number | time

pub type LogColumn { field: Text, label: Text, format: Format, filter: Bool = false }

pub fn text_column(field: Str, label: Str, filter: Bool = false) -> LogColumn {
  LogColumn { field, label, format: :text, filter }
}

pub fn number_column(field: Str, label: Str) -> LogColumn {
  LogColumn { field, label, format: :number }
}

// Its field holds minutes into the shift.
pub fn time_column(field: Str, label: Str) -> LogColumn {
  LogColumn { field, label, format: :time }
}

table written(format: Format, value: fields.Value) -> Text {
  :number | :int(number) => number.with_commas()
  :time   | :int(minute) => words.clock(minute)
  _       | _            => panic("That column doesn't hold figures.")
}

// The table's search reads only a row's fields, so each row goes in with its figures as written.
data Entry<T> { row: T, figures: Text }

Entry<T: fields.Fields> is fields.Fields

fn in_row(field: Str) -> Text { "row.{field}" }

fn entries_of<T: fields.Fields + Owned + Copy>(rows: [T], columns: [LogColumn]) -> List<Entry<T>> {
  figures = figures_of(rows, columns.filter(it => it.format != :text))
  List.filled_by(rows.size, i => Entry { row: rows[i], figures: figures[i] })
}

// For each row, these columns' figures as they're written, with spaces between them.
fn figures_of<T: fields.Fields>(rows: [T], columns: [LogColumn]) -> List<Text> {
  formats = Map.of(columns, it => (it.field, it.format))
  fields.map_values(rows, formats.keys(), values => {
    values.map(it => written(formats[it.name], it.value)).join(" ")
  })
}

// The search finds a number without its commas too, but not a time by its minutes into the shift.
fn LogColumn.for_table(self) -> Column {
  data_table.column(in_row(@field), @label, filter: @filter, searchable: @format != :time)
}

// Each row begins with its press and edition, and goes on with `columns`.
pub view LogTable<T: fields.Fields + Owned + Copy>(
  rows: List<T>,
  id_of: fn(T) -> Text,
  columns: [LogColumn],
  label: Str,
  sort: Str,
) {
  var query = Query { page_size: 10 }

  live all_columns = [
    Column { ..text_column("press", "Press", filter: true).for_table(), also_shows: ["figures"] },
    text_column("edition", "Edition", filter: true).for_table(),
  ] + columns.map(it => it.for_table())
  live entries = entries_of(rows, columns)
  live table = data_table.table(
    @entries,
    entry => id_of(entry.row),
    @all_columns,
    @query,
    default_sort: if sort.strip_prefix("-") is some(field) {
      "-{in_row(field)}"
    } else {
      in_row(sort)
    },
    on.query: @query = value,
  )

  <data_table.DataTable table={@table} label={label} cards={false}>
    view cell(entry, field) {
      match columns.first_where(it => in_row(it.field) == field and it.format != :text) {
        some(column) => "{figures_of([entry.row], [column])[0]}"
        none => "{@table.cell_text(entry, field)}"
      }
    }
  </data_table.DataTable>
}
