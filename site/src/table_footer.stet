// The paging controls below a table.
import fields
import extra/data_table

// A table that fits the default page needs none. But someone who chose a smaller page still does,
// even once rows have been deleted.
pub view TableFooter<T: fields.Fields + Owned + Copy>(table: data_table.table<T>) {
  if table.records.size > data_table.Query {}.page_size or table.page_count > 1 {
    <data_table.Footer table={table}/>
  }
}
