// The state that says which results are on show, and which part of the registers.
import extra/data_table { Query }

pub table Panel | label: Str {
  candidates    | "Candidates"
  registers     | "The registers"
  method        | "How it works"
}

// This is more than any voyage has, so that a ship's register is always on one page.
const page_size = 100

pub var panel = Panel.candidates
pub var query = Query { page_size }

pub live ships = @query.filter_values("ship")

pub fn show(panel: Panel) { @panel = panel }

pub fn set_query(query: Query) { @query = query }

pub fn open_register(ship: Str) {
  @query = Query { page_size }.with_filter_value("ship", ship)
  @panel = :registers
}
