// The pages that are printed from the ledger.
import printf
import time
import unicode { Align }
import ./claims { Answer, Claim, Line }
import ./ledger { Ledger }
import ./matching
import ./parts { Code, Core, Deposit, Money, Scan }
import ./pricing { Offer }

// Lays out rows under their headings. Outside text can't break the layout or control the terminal.
fn columns(headings: List<Text>, rows: List<List<Text>>, alignments: [Align] = []) -> Text {
  unicode.format_table([headings] + rows, alignments)
}

// ## Status

pub fn status(books: Ledger, today: time.Date) -> Text {
  [shelf_section(books), deposits_section(books, today), claims_section(books)].join("\n")
}

fn shelf_section(books: Ledger) -> Text {
  var rows = List<List<Text>>()
  for core in books.shelf() { rows.push([core.tag, core.part, core.condition.name]) }
  section("Cores on the shelf", ["Tag", "Part", "Condition"], rows)
}

fn deposits_section(books: Ledger, today: time.Date) -> Text {
  closed = matching.closed_deposits(books)
  var rows = List<List<Text>>()
  for deposit in books.open_deposits().sorted_by(deposit => deposit.return_by) {
    rows.push([
      deposit.id.supplier.name,
      deposit.id.reference,
      deposit.part,
      "{deposit.amount}",
      "{deposit.return_by}",
      if closed.has(deposit) { "closed by the supplier" } else { time_left(deposit, today) },
    ])
  }

  headings: List<Text> = ["Supplier", "Reference", "Part", "Deposit", "Return by", "Note"]
  section("Open deposits", headings, rows, [:left, :left, :left, :right])
}

fn time_left(deposit: Deposit, today: time.Date) -> Text {
  if deposit.is_expired(today) { return "expired" }
  "{time.days_between(today, deposit.return_by).with_noun("day")} left"
}

fn claims_section(books: Ledger) -> Text {
  by_claim = books.lines.group_by(line => line.claim_number)
  var rows = List<List<Text>>()
  for filed in books.claims {
    lines = by_claim.get(filed.number) else []
    rows.push([
      "{filed.number}",
      filed.supplier.name,
      "{filed.date}",
      outcome(filed.state, lines),
      shipping(filed, lines),
    ])
  }

  section("Claims", ["Claim", "Supplier", "Date", "Outcome", "Shipped"], rows, [:right])
}

fn shipping(filed: Claim, lines: [Line]) -> Text {
  if filed.shipped is some(date) { return "{date}" }
  if lines.any(line => line.is_on_slip()) { "not yet" } else { "" }
}

pub fn section(
  title: Str,
  headings: List<Text>,
  rows: List<List<Text>>,
  alignments: [Align] = [],
) -> Text {
  if rows.is_empty() { return "{title}: none\n" }
  "{title}: {rows.size}\n{columns(headings, rows, alignments)}"
}

// ## Batches

// A skipped row or a claimed tag doesn't fail a batch, but may be of another core, so it's listed.
pub fn batch_summary(books: Ledger, rows: [Scan], added: Int, skipped: Set<Code>) -> Text {
  var text = "Cores: {added} new, {rows.size - added} already scanned."
  for tag in Set.of(rows.map(row => row.tag)) {
    if skipped.has(tag) {
      text.add("\n  {tag} skipped: that scan was pulled or discarded")
    } else if books.claim_holding(tag) is some(number) {
      text.add("\n  {ledger.claimed_tag_notice(tag, number)}")
    }
  }

  text
}

// ## Filing

// Says how a claim turned out, with the reason for each rejection.
pub fn claim_summary(books: Ledger, number: Size, answer: Answer) -> Text {
  filed = books.claims[number - 1]
  lines = books.lines_of(number)
  var text =
    "Claim {number} to the {filed.supplier.name} supplier: {outcome(filed.state, lines)}.\n"
  for line in lines {
    :rejected(reason) = line.outcome else continue
    reference = printf.replace_control_chars(line.offer.deposit.id.reference)
    text.add("  {line.offer.core.tag} against {reference}: {reason.description}")
    if answer.words(line.offer.core.tag) is some(words) { text.add(" ({excerpt(words)})") }

    text.push('\n')
  }

  text
}

const max_excerpt_chars = 60

// Returns the start of a supplier's words, with ? for each character that isn't printable ASCII.
fn excerpt(words: Str) -> Text {
  var shown = ""
  for character in words.chars {
    if shown.size == max_excerpt_chars { break }
    shown.push(if character is ' '..='~' { u8(Int(character)) } else { '?' })
  }

  shown
}

// `unexplained` has the cores that the first supplier has rejected today for no known reason.
pub fn inquiry_summary(asked: [Core], refused: [Core], unexplained: Set<Core>) -> Text {
  cores = asked.size.with_noun("unmatched core")
  var text = "Asked the first supplier about {cores}: {refused.size} refused.\n"
  is_refused = Set.of(refused)
  for core in asked {
    if is_refused.has(core) { continue }
    advice: Str = if unexplained.has(core) {
      "take up its rejection with the first supplier"
    } else {
      "look for its purchase from the first supplier"
    }

    text.add("  {core.tag} wasn't refused: {advice}\n")
  }

  text
}

fn outcome(state: claims.State, lines: [Line]) -> Text {
  accepted = lines.filter(line => line.outcome is :accepted)
  match state {
    :unanswered => "no answer yet"
    :withdrawn => "withdrawn"
    :decided(_) => "{accepted.size} of {lines.size} accepted, for {total(accepted)}{pulls(lines)}"
  }
}

fn pulls(lines: [Line]) -> Text {
  pulled = lines.count(line => line.pull is not none)
  unconfirmed = lines.count(line => line.is_unconfirmed())
  var text = ""
  if pulled > 0 { text.add(", {pulled} pulled") }
  if unconfirmed > 0 { text.add(", {unconfirmed} unconfirmed") }
  text
}

fn total(lines: [Line]) -> Money { lines.sum(line => line.offer.amount) }

// ## Packing slips

pub fn packing_slip(books: Ledger, number: Int) -> Text {
  // The table has a row for each line that was accepted in this claim and not pulled, and no other.
  spec accepted = books.lines
    .filter(line => line.claim_number == number)
    .filter(line => line.outcome is :accepted and line.pull is none)
  claim before columns(_, rows, _) {
    rows.size == accepted.size and every at, line in accepted { rows[at] == slip_row(line.offer) }
  }

  claim if succeeds { columns returned _ }
  claim succeeds
    == (1 <= number <= books.claims.size
      and books.claims[number - 1].state is :decided(_)
      and not accepted.is_empty())

  packed = books.slip_lines(number)
  filed = books.claims[number - 1]
  rma: Str = if filed.state is :decided(given) and not given.is_empty() {
    given
  } else {
    "none given"
  }

  heading = unicode.format_table(
    [
      ["To:", "the {filed.supplier.name} supplier"],
      ["RMA:", rma],
      ["Claim:", "{filed.number}, filed {filed.date}"],
    ],
    [],
  )
  contents = columns(
    ["Tag", "Part", "Condition", "Bought as", "Reference", "Deposit", "Claimed", "Note"],
    packed.map(line => slip_row(line.offer)),
    [:left, :left, :left, :left, :left, :right, :right],
  )
  "PACKING SLIP\n{heading}\n{contents}\n{slip_figures(packed)} claimed\n"
}

pub fn slip_figures(packed: [Line]) -> Text { "{packed.size.with_noun("core")}, {total(packed)}" }

fn slip_row(offer: Offer) -> List<Text> {
  claim result.size == 8 and result[0] == offer.core.tag

  // The note only calls a deposit expired after its last day.
  claim result[7].is_empty() == (offer.date <= offer.deposit.return_by)

  [
    offer.core.tag,
    offer.core.part,
    offer.core.condition.name,
    offer.deposit.part,
    offer.deposit.id.reference,
    "{offer.deposit.amount}",
    "{offer.amount}",
    if offer.deposit.is_expired(offer.date) { "expired {offer.deposit.return_by}" } else { "" },
  ]
}
