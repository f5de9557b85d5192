// What the tables share.
import extra/data_table

// A table that gets printed starts from this, so that the printout has every row.
pub const on_one_page = data_table.Query { page_size: 1_000_000 }
