// The pages that are printed from the ledger.
import unicode { Align }
import ./ledger { Ledger }

// Lays out rows under their headings. Outside text can't break the layout or control the terminal.
pub fn columns(headings: List<Text>, rows: List<List<Text>>, alignments: [Align] = []) -> Text {
  unicode.format_table([headings] + rows, alignments)
}

pub fn status(books: Ledger) -> Text { shelf_section(books) }

fn shelf_section(books: Ledger) -> Text {
  var rows = List<List<Text>>()
  for core in books.shelf() { rows.push([core.tag, core.part, core.condition.name]) }
  section("Cores on the shelf", ["Tag", "Part", "Condition"], rows)
}

fn section(
  title: Str,
  headings: List<Text>,
  rows: List<List<Text>>,
  alignments: [Align] = [],
) -> Text {
  if rows.is_empty() { return "{title}: none\n" }
  "{title}: {rows.size}\n{columns(headings, rows, alignments)}"
}
