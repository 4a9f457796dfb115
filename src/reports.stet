// The pages that are printed from the ledger.
import printf
import time
import unicode { Align }
import ./claims { Line }
import ./ledger { Ledger }
import ./parts { Core, Money }

// Lays out rows under their headings. Outside text can't break the layout or control the terminal.
pub fn columns(headings: List<Text>, rows: List<List<Text>>, alignments: [Align] = []) -> Text {
  unicode.format_table([headings] + rows, alignments)
}

pub fn status(books: Ledger, today: time.Date) -> Text {
  [shelf_section(books), deposits_section(books, today)].join("\n")
}

fn shelf_section(books: Ledger) -> Text {
  var rows = List<List<Text>>()
  for core in books.shelf() { rows.push([core.tag, core.part, core.condition.name]) }
  section("Cores on the shelf", ["Tag", "Part", "Condition"], rows)
}

fn deposits_section(books: Ledger, today: time.Date) -> Text {
  var rows = List<List<Text>>()
  for deposit in books.open_deposits().sorted_by(deposit => deposit.return_by) {
    days_left = time.days_between(today, deposit.return_by)
    rows.push([
      deposit.id.supplier.name,
      deposit.id.reference,
      deposit.part,
      "{deposit.amount}",
      "{deposit.return_by}",
      if deposit.is_expired(today) { "expired" } else { "{days_left.with_noun("day")} left" },
    ])
  }

  headings: List<Text> = ["Supplier", "Reference", "Part", "Deposit", "Return by", "Note"]
  section("Open deposits", headings, rows, [:left, :left, :left, :right])
}

fn section(
  title: Str,
  headings: List<Text>,
  rows: List<List<Text>>,
  alignments: [Align] = [],
) -> Text {
  if rows.is_empty() { return "{title}: none\n" }
  "{title}: {rows.size}\n{columns(headings, rows, alignments)}"
}

// Says how a claim turned out, with the reason for each rejection.
pub fn claim_summary(books: Ledger, number: Size) -> Text {
  filed = books.claims[number - 1]
  lines = books.lines_of(number)
  var text =
    "Claim {number} to the {filed.supplier.name} supplier: {outcome(filed.state, lines)}.\n"
  for line in lines {
    :rejected(reason) = line.outcome else continue
    reference = printf.replace_control_chars(line.offer.deposit.id.reference)
    text.add("  {line.offer.core.tag} against {reference}: {reason.description}\n")
  }

  text
}

pub fn inquiry_summary(asked: [Core], refused: [Core]) -> Text {
  var text = "Asked the first supplier about {asked.size.with_noun("unmatched core")}: {refused.size} refused.\n"
  is_refused = Set.of(refused)
  for core in asked {
    if not is_refused.has(core) {
      text.add("  {core.tag} wasn't refused: look for its purchase from the first supplier\n")
    }
  }

  text
}

fn outcome(state: claims.State, lines: [Line]) -> Text {
  accepted = lines.filter(line => line.outcome is :accepted)
  match state {
    :unanswered => "no answer yet"
    :withdrawn => "withdrawn"
    :decided(_) => "{accepted.size} of {lines.size} accepted, for {total(accepted)}"
  }
}

fn total(lines: [Line]) -> Money { lines.sum(line => line.offer.amount) }
