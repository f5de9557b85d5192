// What the tables share.
import fields
import extra/data_table { Column }

// A table that gets printed starts from this, so that the printout has every row.
pub const on_one_page = data_table.Query { page_size: 1_000_000 }

// A data table only takes rows of plain fields, which it sorts and formats. A wall or a design has
// more in it than that, and so each row has its item's position, to lead back to the rest.
data Placed<Row> { position: Int, row: Row }

Placed<Row: fields.Fields> is fields.Fields

const prefix = "row."

// A table of all the items, on one page. `columns` name the fields of what `row_of` gives. `cell`
// is given an item, a column's field, and the table's own text for that, if the column has data.
pub view ItemTable<Item: Owned + Copy, Row: fields.Fields + Owned + Copy>(
  items: [Item],
  row_of: fn(Item) -> Row,
  columns: [Column],
  label: Str,
  empty: Str = "",
  cell: view(Item, Str, Str),
  ...div,
) {
  var query = on_one_page
  live rows = List.filled_by(items.size, i => Placed { position: i, row: row_of(items[i]) })
  live table = data_table.table(
    @rows,
    it => "{it.position}",
    columns.map(it => Column { ..it, field: prefix + it.field }),
    @query,
    on.query: @query = value,
  )

  // This draws the usual body itself, since a Table's `cell` that calls another doesn't build.
  <data_table.Table table={@table} label={label} empty={empty} ...>
    view body() {
      <data_table.Rows table={@table}>
        view row(index, row) {
          <data_table.TableRow table={@table} index={index} row={row}>
            view cell(placed, field) {
              item = items.get(placed.position) else return
              has_data = @table.column_for(field)?.has_data == true
              text = if has_data { @table.cell_text(placed, field) } else { "" }
              cell(item, field[prefix.size..], text)
            }
          </data_table.TableRow>
        }
      </data_table.Rows>
    }
  </data_table.Table>
}
