// What goes below a table that's usually short.
import fields
import extra/data_table { Query }

// It's left out only if all the rows are showing, and would be at the usual page size too.
pub view Paging<T: fields.Fields + Owned + Copy>(table: data_table.table<T>) {
  if table.page_count > 1 or table.records.size > Query {}.page_size {
    <data_table.Footer table={table}/>
  }
}
