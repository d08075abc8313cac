// A data table whose search knows that a mark can be spelled in many ways.
//
// A data table searches for one text, and a mark needs two: what was typed, and its usual spelling.
// So a second table, which is never drawn, searches for the usual spelling. Each row that it finds
// is then given the typed text, in a hidden field, so that the table on the screen finds it too.
import fields
import format { Flat }
import extra/data_table { Column, Query }
import ./mark_search { usual_spelling }

// `Flat` keeps the row's fields under their own names, which the columns go by.
data Findable<T> { row: Flat<T>, found_as: Text }

Findable<T: fields.Fields> is fields.Fields

// `cell` is given a row, a column's field, and the text that it would show by default.
pub view CarTable<T: fields.Fields + Owned + Copy>(
  rows: List<T>,
  id_of: fn(T) -> Text,
  columns: [Column],
  label: Str,
  cell: view(T, Text, Text),
  empty: Str = "",
  default_sort: Str = "",
) {
  var query = Query {}

  // While there's no other spelling, these are empty and stay so, and typing rebuilds no rows.
  live mark = usual_spelling(@query.search)
  live typed: Text = if @mark is none { "" } else { @query.search }
  live by_mark = data_table.table(if @mark is none { [] } else { rows }, id_of, columns, Query {
    search: @mark else "",
  })

  live found = Set.of(@by_mark.matching_rows().map(id_of))
  live findable = rows.map(row => Findable {
    row: Flat(row),
    found_as: if @found.has(id_of(row)) { @typed } else { "" },
  })

  live table = data_table.table(
    @findable,
    it => id_of(it.row.value),
    searching_found_as(columns),
    @query,
    default_sort: default_sort,
    on.query: @query = value,
  )

  <data_table.DataTable table={@table} label={label} empty={empty}>
    view cell(it, field) { cell(it.row.value, field, @table.cell_text(it, field)) }
  </data_table.DataTable>
}

// A table searches only the fields that a column names, and a column of its own would be offered
// under "Columns". So it rides on the first column, which every table has and nobody can hide.
fn searching_found_as(columns: [Column]) -> List<Column> {
  var searched = columns.list()
  searched[0].also_shows.push("found_as")
  searched
}
