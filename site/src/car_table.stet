// A data table whose search knows that a mark can be spelled in many ways.
import fields
import extra/data_table { Column, Query }
import ../../share/cars { parse_mark }

// A table finds a row only by the words that were typed. So a row that the mark's usual spelling
// would find is given those words, in `found_as`, which is searched but not shown.
data Findable<T> { row: T, found_as: Text = "" }

Findable<T: fields.Fields> is fields.Fields

// `cell` is given a row, a column's field, and the text that it would show by default.
pub view CarTable<T: fields.Fields + Owned + Copy>(
  rows: List<T>,
  id_of: fn(T) -> Text,
  columns: [Column],
  label: Str,
  cell: view(T, Text, Text),
  empty: Str = "",
  default_sort: Str = "",
) {
  var query = Query {}

  // It's none if the search isn't a mark, or already has the usual spelling.
  live mark = if parse_mark(@query.search) is some(usual) and usual != @query.search.upper_ascii() {
    some(copy usual)
  } else {
    none
  }

  live typed: Text = if @mark is none { "" } else { @query.search }
  live by_mark = data_table.table(if @mark is none { [] } else { rows }, id_of, columns, Query {
    search: @mark else "",
  })

  live found = Set.of(@by_mark.matching_rows().map(id_of))
  live findable =
    rows.map(row => Findable { row, found_as: if @found.has(id_of(row)) { @typed } else { "" } })
  live table = data_table.table(
    @findable,
    it => id_of(it.row),
    findable_columns(columns),
    @query,
    default_sort: in_row(default_sort),
    on.query: @query = value,
  )

  <data_table.DataTable table={@table} label={label} empty={empty}>
    view cell(it, field) {
      cell(it.row, field.replace("row.", ""), @table.cell_text(it, field))
    }
  </data_table.DataTable>
}

fn findable_columns(columns: [Column]) -> List<Column> {
  var renamed = columns.map(it => Column { ..it, field: in_row(it.field) })
  renamed[0].also_shows.push("found_as")
  renamed
}

// What a row's field, or an order by one, is called in a Findable.
fn in_row(name: Str) -> Text {
  if name is "" | "actions" { return name }
  if name.strip_prefix("-") is some(field) { "-row.{field}" } else { "row.{name}" }
}
