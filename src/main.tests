// What the tests in end_to_end/ share. They run the real main on a simulated machine, and each
// begins on 2027-03-01 at 09:00 UTC.
import tasks
import time
import server/scenarios {
  Behavior, CommandResult, HostProcess, Peers, peer_address, read_file, run_command, set_peer,
  set_peer_behavior, start_command, wait, write_file,
}
import ./fake_suppliers { Suppliers, Terms }
import ./samples

with scenarios
with Peers = Suppliers {}

pub fn at_the_store(scene: fn()) {
  variables: [Str] = [
    "FIRST_SUPPLIER_URL={peer_address("first")}",
    "FIRST_SUPPLIER_TOKEN=placeholder-first",
    "SECOND_SUPPLIER_URL={peer_address("second")}",
    "SECOND_SUPPLIER_TOKEN=placeholder-second",
  ]
  scenarios.run(main, autostart: false, settings: variables, scene)
}

// Neither supplier has a URL or a token here.
pub fn without_settings(scene: fn()) { scenarios.run(main, autostart: false, scene) }

// ## Running commands

// Runs a command that has to succeed, and returns what it printed.
pub fn cores(arguments: Str) -> Text {
  ran = run_command(arguments)
  expect ran.stderr == "" and ran.exit_code == 0
  ran.stdout
}

pub fn refusal(message: Str) -> CommandResult {
  CommandResult { exit_code: 1, stderr: "cores: {message}\n" }
}

pub fn printed(lines: [Text]) -> CommandResult {
  CommandResult { exit_code: 0, stdout: "{lines.join("\n")}\n" }
}

// Runs a command that has to be refused with this message, and to leave the ledger as it was.
pub fn expect_refused(command: Str, message: Str) {
  before = read_file("data/ledger.json")
  expect run_command(command) == refusal(message)
  expect read_file("data/ledger.json") == before
}

// Runs the commands side by side. The test is repeated with their steps in other orders.
pub fn run_at_once(commands: [Str]) -> List<CommandResult> {
  simulate(only: [], () => tasks.map_index(commands.size, at => run_command(commands[at])))
}

pub fn saved_ledger() -> Text {
  read_file("data/ledger.json") else panic("a command has saved it")
}

// ## Importing

pub fn write_purchases(rows: [Str]) {
  write_file("purchases.csv", "supplier,reference,part,deposit,return_by\n{rows.join("\n")}")
}

// Imports these purchases, and tells the suppliers about them.
pub fn buy(rows: [Str]) -> Text {
  for row in rows {
    [supplier, reference, _, amount, date] =
      row.split(',').list() else panic("a row has five cells")
    cents = parts.Money.read(amount)?.units else panic("that's an amount")
    return_by = time.Date.parse(date) else panic("that's a date")
    Peers.add_terms("{supplier} {reference}", Terms { cents, return_by })
  }

  write_purchases(rows)
  cores("purchases purchases.csv")
}

// Buys deposits of 80.00 from the first supplier. D1 has 5 days left, D2 has 6, and so on.
pub fn buy_alternators(count: Int) {
  for n in 1..=count { _ = buy(["first,D{n},ALT-1,80,{samples.day(4 + n)}"]) }
}

pub fn import_batch(rows: [Text]) -> CommandResult {
  write_file("batch.csv", "tag,part,condition\n{rows.join("\n")}")
  run_command("scan-batch batch.csv")
}

pub fn import_table(supplier: Str, rows: [Str]) -> Text {
  write_file("table.csv", "group,part\n{rows.join("\n")}\n")
  cores("interchange {supplier} table.csv")
}

// ## Slow suppliers

// The program waits 30 s for a reply. A supplier acts on a call at once, however late it replies.
const slow_reply = Behavior { delay: 20s }
pub const lost_reply = Behavior { delay: 1m }

// The reply comes in time, but a test can do something else while the program waits for it.
pub fn slow_replies_from(supplier: Str) { set_peer_behavior(supplier, slow_reply) }

// The supplier acts on each call, but the program has given up before the reply comes.
pub fn lose_replies_from(supplier: Str) { set_peer_behavior(supplier, lost_reply) }

// ## Where stories start

// Claim 1 has T1 for 80.00 and T2 for 40.00. T3 was rejected in claim 2, and accepted in claim 3.
pub const ledger_before_shipping: [u8] = embed "../test/ledger_before_shipping.json"

// The first supplier accepts T1 and T2 in claim 1, against D1 and D2.
pub fn accept_two() {
  _ = buy(["first,D1,ALT-1,80,2027-06-01", "first,D2,ALT-1,80,2027-06-02"])
  for tag in ["T1", "T2"] { _ = cores("scan {tag} ALT-1") }
  _ = cores("file")
}

// T1 is accepted in claim 1, and T2 stays on the shelf.
pub fn accept_one_of_two() {
  buy_alternators(2)
  for scanned in ["T1 ALT-1", "T2 STR-7"] { _ = cores("scan {scanned}") }
  _ = cores("file")
}

// The first supplier will refuse T1 in a claim and T3 in an inquiry, and accept T2 at its second
// try.
pub fn stock_for_both_suppliers() {
  _ = buy([
    "first,D1,ALT,80,2027-03-10", "first,D2,ALT,70,2027-03-20", "second,D3,ALT,60,2027-03-20",
  ])
  _ = buy(["second,D4,STR,30,2027-03-20"])
  for scanned in ["T1 ALT", "T2 ALT --damaged", "T3 STR"] { _ = cores("scan {scanned}") }
  Peers.reject("first T3", "core_refused")
  Peers.reject("first T1", "core_refused")
  Peers.reject("first D2", "deposit_closed")
}

// Starts a run that has finished with the first supplier, and waits 20 s for the second.
pub fn start_filing_with_second() -> HostProcess {
  _ = buy(["second,E1,STR,30,2027-03-20"])
  _ = cores("scan S1 STR")
  Peers.reject("first S1", "core_refused")
  slow_replies_from("second")
  earlier = copy Peers.accepted
  filer = start_command("file")
  wait(5s)
  expect Peers.accepted == earlier + ["second S1 E1 3000"]
  filer
}

pub type Fate = accepted | rematched | rejected | withdrawn | unanswered

// Scans a core of a part of its own, and files it.
pub fn file_one(tag: Str, fate: Fate) {
  _ = buy(["first,{tag}-A,P-{tag},80,2027-03-10", "first,{tag}-B,P-{tag},80,2027-03-20"])
  _ = cores("scan {tag} P-{tag}")
  match fate {
    :accepted => {}
    :rematched => Peers.reject("first {tag}-A", "invoice_disputed")
    :rejected => Peers.reject("first {tag}", "wrong_part")
    :withdrawn => Peers.withdraw_claims_at("first")
    :unanswered => lose_replies_from("first")
  }

  expect run_command("file").exit_code == if fate is :withdrawn | :unanswered { 3 } else { 0 }
  Peers.withdraw_claims_at("neither")
  set_peer("first", :ok)
}

// Pulls T1 while the first supplier gives no answer, and leaves it silent.
pub fn pull_unanswered(reason: Str) {
  set_peer("first", :status(503))
  ran = run_command("pull T1 {reason}")
  expect ran.exit_code == 3 and ran.stdout == ""
  expect ran.stderr.ends_with(
    "cores: T1 is off the slip but unconfirmed, so run `cores file` later\n"
  )
}

pub fn expect_t2_alone_on_slip() {
  expect cores("slip 1").ends_with("""
    Note
    T2   ALT-1  sound      ALT-1      D2           80.00    80.00

    1 core, 80.00 claimed

    """)
}

// The parts in a generated test.
pub table Stock | part: Str {
  alternator    | "ALT"
  starter       | "STR"
}
