// Scanning and discarding cores, one at a time or in batches.
import server/scenarios {
  Peers, check_all_or_nothing, check_concurrent, run_command, set_peer, write_file,
}
import ../claims { PullReason }
import ../fake_suppliers { Suppliers }
import ../main {
  Fate, Stock, accept_one_of_two, accept_two, at_the_store, buy, buy_alternators, cores,
  expect_refused, file_one, import_batch, printed, pull_unanswered, refusal, run_at_once,
  saved_ledger, without_settings,
}
import ../parts { Supplier }

with scenarios
with Peers = Suppliers {}

// ## Scanning

test "scanned cores wait on the shelf" {
  at_the_store(() => {
    _ = buy([])
    expect cores("status").contains("Cores on the shelf: none")
    expect cores("scan t1 alt-1") == "Scanned T1, a sound ALT-1.\n"
    expect cores("scan T2 STR-7 --damaged") == "Scanned T2, a damaged STR-7.\n"
    expect cores("status").contains("T1   ALT-1  sound\nT2   STR-7  damaged\n")
    _ = cores("--data elsewhere purchases purchases.csv")
    expect cores("--data elsewhere status").contains("Cores on the shelf: none")
  })
}

test "a second scan never adds a core or changes one" {
  at_the_store(() => {
    _ = cores("scan T1 ALT-1 --damaged")
    expect cores("scan t1 ALT-1 --damaged") == "Already scanned T1, a damaged ALT-1.\n"
    expect_refused("scan T1 ALT-1", "T1 is already the tag of a damaged ALT-1")
    expect cores("status").contains("Cores on the shelf: 1")
  })
}

test "a wrong scan is corrected by discarding it" {
  at_the_store(() => {
    _ = cores("scan T1 ALT-1")
    expect cores("discard t1") == "Discarded T1.\n"
    expect_refused("discard T1", "no core has the tag T1")
    expect cores("scan T1 ALT-2") == "Scanned T1, a sound ALT-2.\n"
  })
}

test "a discard leaves the other cores in the order they were scanned" {
  at_the_store(() => {
    for tag in ["T1", "T3", "T2"] { _ = cores("scan {tag} ALT") }
    _ = cores("discard T1")
    expect cores("status").contains("T3   ALT   sound\nT2   ALT   sound\n")
  })
}

test "a tag that isn't ASCII is refused" {
  at_the_store(() => expect_refused("scan Té ALT", parts.code_rule))
}

test "two counters can scan at once" {
  at_the_store(() => {
    check_concurrent("scan T1 ALT-1", each("scan T2 ALT-1", "scan T1 ALT-2"), reads: ["status"])
  })
}

test "whatever fails, a scan is saved whole or not at all" {
  at_the_store(() => {
    _ = cores("scan T1 ALT-1")
    check_all_or_nothing("scan T2 ALT-1", reads: ["status"])
  })
}

test "a batch is scanned whole or not at all" {
  at_the_store(() => {
    _ = cores("scan T1 ALT")
    expect import_batch(["T2,ALT,sound", "T1,ALT,damaged"])
      == refusal("T1 is already the tag of a sound ALT")
    expect import_batch(["T2,ALT,sound", "T1,ALT,sound"])
      == printed(["Cores: 1 new, 1 already scanned."])
    expect run_command("scan-batch missing.csv").exit_code == 2
  })
}

// ## Tags that are in a claim

test "a scan that repeats a claimed core is refused" {
  at_the_store(() => {
    accept_one_of_two()
    expect_refused("scan t1 alt-1", "T1 is in claim 1: if this is another core, give it a new tag")
    expect cores("scan T2 STR-7") == "Already scanned T2, a sound STR-7.\n"
    expect_refused("scan T1 STR-7", "T1 is already the tag of a sound ALT-1")
  })
}

test "a batch that repeats a claimed core succeeds, and names it once" {
  at_the_store(() => {
    accept_one_of_two()
    imported =
      import_batch(["t1,ALT-1,sound", "T2,STR-7,sound", "T3,ALT-1,sound", "T1,ALT-1,sound"])
    expect imported == printed([
      "Cores: 1 new, 3 already scanned.",
      "  T1 is in claim 1: if this is another core, give it a new tag",
    ])
  })
}

type Fates = List<Fate> where 1 <= it.size <= 4
type Repeats = List<u8> where it.size <= 6

test "a repeated scan names a claim exactly if the supplier has the core in that claim" (
  fates: Fates,
  repeats: Repeats,
) {
  at_the_store(() => {
    for n, fate in fates { file_one("T{n}", fate) }
    before = saved_ledger()

    var rows = List<Text>(), notices = List<Text>()
    for n in repeats {
      tag = "T{Int(n) % fates.size}"
      rows.push("{tag},P-{tag},sound")
      if Peers.accepted_in.get(tag) is some(number) {
        notice = "{tag} is in claim {number}: if this is another core, give it a new tag"
        expect_refused("scan {tag} P-{tag}", notice)
        _ = notices.push_unique("  {notice}")
      } else {
        expect cores("scan {tag} P-{tag}") == "Already scanned {tag}, a sound P-{tag}.\n"
      }
    }

    expect import_batch(rows)
      == printed(["Cores: 0 new, {repeats.size} already scanned."] + notices)
    expect saved_ledger() == before
  })
}

// ## Old batches

test "an old batch doesn't bring back a pulled or discarded core, and its new cores are scanned" {
  at_the_store(() => {
    buy_alternators(2)
    expect import_batch(["T1,ALT-1,sound"]).exit_code == 0
    (commands, claimed) = each(
      ("discard T1", "first T2 D1 8000"),
      ("file,pull T1 lost", "first T2 D1 8000"),
      ("file,pull T1 damaged", "first T2 D1 8000, first T1 D2 4000"),
    )
    for command in commands.split(',') { _ = cores(command) }

    expect import_batch(["T1,ALT-1,sound", "T2,ALT-1,sound"]) == printed([
      "Cores: 1 new, 1 already scanned.",
      "  T1 skipped: that scan was pulled or discarded",
    ])

    earlier = Peers.accepted.size
    _ = cores("file")
    expect Peers.accepted[earlier..].join(", ") == claimed
  })
}

test "a row isn't retired until its pull is confirmed" {
  at_the_store(() => {
    accept_two()
    pull_unanswered(each("lost", "damaged"))
    expect import_batch(["T1,ALT-1,sound"]) == printed([
      "Cores: 0 new, 1 already scanned.",
      "  T1 is in claim 1: if this is another core, give it a new tag",
    ])

    set_peer("first", :ok)
    _ = cores("file")
    expect import_batch(["T1,ALT-1,sound"]) == printed([
      "Cores: 0 new, 1 already scanned.",
      "  T1 skipped: that scan was pulled or discarded",
    ])
  })
}

test "a core stays gone if its batch is imported again while it's being pulled or discarded" {
  at_the_store(() => {
    accept_one_of_two()
    expect import_batch(["T1,ALT-1,sound", "T2,STR-7,sound"]).exit_code == 0
    runs = run_at_once(["pull T1 lost", "discard T2", "scan-batch batch.csv"])
    expect runs.all(ran => ran.exit_code == 0)
    expect cores("status").starts_with("Cores on the shelf: none\n")
  })
}

// Claim 1 had T1, T2 and T3, all sound. T1 was pulled as lost, and T2 as damaged and is in claim 2.
const ledger_before_retiring: [u8] = embed "../../test/ledger_before_retiring.json"

test "an older ledger's confirmed pulls are retired, and a scan brings a found core back" {
  without_settings(() => {
    write_file("data/ledger.json", ledger_before_retiring)
    imported = import_batch([
      "T1,ALT-1,sound", "T3,ALT-1,sound", "t2,alt-1,sound", "T4,ALT-1,sound", "T1,ALT-1,sound",
    ])
    expect imported == printed([
      "Cores: 1 new, 4 already scanned.",
      "  T1 skipped: that scan was pulled or discarded",
      "  T3 is in claim 1: if this is another core, give it a new tag",
      "  T2 skipped: that scan was pulled or discarded",
    ])

    expect_refused("pull t2 damaged", "T2 is already claimed as damaged in claim 2")
    expect cores("discard T4") == "Discarded T4.\n"
    expect cores("scan T1 ALT-1") == "Scanned T1, a sound ALT-1.\n"
    expect import_batch(["T4,ALT-1,sound", "T4,STR-7,sound", "T1,ALT-1,sound"]) == printed([
      "Cores: 1 new, 2 already scanned.",
      "  T4 skipped: that scan was pulled or discarded",
    ])
    expect import_batch(["T5,ALT-1,sound", "T4,ALT-1,damaged"])
      == refusal("T4 is already the tag of a sound STR-7")
    expect cores("status") == """
      Cores on the shelf: 2
      Tag  Part   Condition
      T1   ALT-1  sound
      T4   STR-7  sound

      Open deposits: 1
      Supplier  Reference  Part   Deposit  Return by   Note
      first     D2         ALT-1    80.00  2026-12-03  expired

      Claims: 2
      Claim  Supplier  Date        Outcome                                Shipped
          1  first     2026-11-02  3 of 3 accepted, for 240.00, 2 pulled  not yet
          2  first     2026-11-02  1 of 1 accepted, for 40.00             not yet

      """
  })
}

// With so few tags and parts, most steps meet a core or a row of an earlier one.
type TagNumber = Int where 1 <= it <= 2
data Row { number: TagNumber, stock: Stock, condition: parts.Condition }
type Batch = List<Row> where 1 <= it.size <= 3
type Chore = batch(Batch) | scan(Row) | file | discard(TagNumber) | pull(TagNumber, PullReason)
type Chores = List<Chore> where it.size <= 16

fn Row.tag(self) -> Text { "T{@number}" }
fn Row.cells(self) -> Text { "{@tag()},{@stock.part},{@condition.name}" }

// A plain version of what the ledger knows of scans.
data Counter { present: Map<Int, Row> = Map(), retired: List<Row> = [] }

// Returns what the import has to print, or none if it has to be refused.
fn Counter.take_batch(edit self, rows: [Row]) -> Text? {
  var present = copy @present, skipped = List<Text>()
  for row in rows {
    if present.get(row.number) == row { continue }
    if @retired.has(row) {
      skipped.push(row.tag())
    } else if present.has(row.number) {
      return none
    } else {
      present[row.number] = row
    }
  }

  added = present.size - @present.size
  @present = present
  var text = "Cores: {added} new, {rows.size - added} already scanned.\n"
  for tag in Set.of(rows.map(row => row.tag())) {
    if skipped.has(tag) {
      text.add("  {tag} skipped: that scan was pulled or discarded\n")
    } else if Peers.taken.has(tag) {
      number = Peers.accepted_in[tag]
      text.add("  {tag} is in claim {number}: if this is another core, give it a new tag\n")
    }
  }

  text
}

fn Counter.retire(edit self, number: Int) -> Row {
  row = @present.swap_remove(number) else panic("only a core on record is discarded or pulled")
  @retired.push(row)
  row
}

fn is_done(command: Str) -> Bool { run_command(command).exit_code == 0 }

test "whatever has become of their cores, importing batches again succeeds and changes nothing" (
  chores: Chores,
) {
  at_the_store(() => {
    for part in ["ALT", "STR"] {
      _ = buy(["first,{part}-1,{part},80,2027-06-01", "first,{part}-2,{part},80,2027-06-01"])
    }

    var counter = Counter {}, imported = List<Text>()
    for chore in chores {
      match chore {
        :batch(rows) => {
          expected = counter.take_batch(rows)
          cells = rows.map(row => row.cells())
          ran = import_batch(cells)
          expect ran.stdout == (expected else "")
          expect ran.exit_code == if expected is none { 1 } else { 0 }
          if expected is not none { imported.append(cells) }
        }
        :scan(row) => {
          flag = if row.condition is :damaged { "--damaged" } else { "" }
          if is_done("scan {row.tag()} {row.stock.part} {flag}") {
            counter.present[row.number] = row
          }
        }
        :file => _ = cores("file")
        :discard(number) => if is_done("discard T{number}") { _ = counter.retire(number) }
        :pull(number, reason) => {
          _ = cores("file")
          if is_done("pull T{number} {reason.name}") {
            row = counter.retire(number)
            if reason is :damaged { counter.present[number] = Row { ..row, condition: :damaged } }
          }
        }
      }

      before = saved_ledger()
      expect import_batch(imported).exit_code == 0
      expect saved_ledger() == before
    }
  })
}
