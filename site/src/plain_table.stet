// A table that only shows its rows, all at once and in their order. Its last column has figures.
import fields
import extra/data_table

// data_table wants an id for each row, and two rows here may be alike, so it's given their indexes.
data Place { index: Int }
Place is fields.Fields

// `cell` draws what a row has under a heading.
pub view PlainTable<T: Owned + Copy>(
  label: Str,
  headings: List<Text>,
  rows: List<T>,
  empty: Str = "",
  is_roomy: Bool = false,
  cell: view(T, Text),
) {
  live places = List.filled_by(rows.size, index => Place { index })
  live columns = headings.map(heading => {
    is_last = heading == headings.last()
    data_table.column(heading, heading, sortable: false, numeric: is_last, has_data: false)
  })

  // There are no buttons to turn pages, so one page holds every row. Its size can't be zero.
  live one_page = data_table.Query { page_size: max(rows.size, 1) }
  live table = data_table.table(@places, place => "{place.index}", @columns, query: @one_page)

  <data_table.Table
    class="plain-table"
    class.roomy={is_roomy}
    table={@table}
    label={label}
    empty={empty}
    cards={false}
  >
    view cell(place, heading) {
      if rows.get(place.index) is some(row) { cell(row, heading) }
    }
  </data_table.Table>
}
