// What the tests in end_to_end/ share. They run the real main on a simulated machine, and each
// begins on 2027-03-01 at 09:00 UTC.
import tasks
import time
import server/scenarios {
  Behavior, CommandResult, HostProcess, Peers, check_concurrent, peer_address, read_file,
  run_command, set_peer, set_peer_behavior, start_command, wait, write_file,
}
import ./fake_suppliers { Suppliers, Terms }
import ./samples

with scenarios
with Peers = Suppliers {}

pub fn at_the_store(scene: fn()) {
  variables: [Str] = [
    "FIRST_SUPPLIER_URL={peer_address("first")}",
    "FIRST_SUPPLIER_TOKEN=placeholder-first",
    "SECOND_SUPPLIER_URL={peer_address("second")}",
    "SECOND_SUPPLIER_TOKEN=placeholder-second",
  ]
  scenarios.run(main, autostart: false, settings: variables, scene)
}

// Neither supplier has a URL or a token here.
pub fn without_settings(scene: fn()) { scenarios.run(main, autostart: false, scene) }

// ## Running commands

// Runs a command that has to succeed, and returns what it printed.
pub fn cores(arguments: Str) -> Text {
  ran = run_command(arguments)
  expect ran.stderr == "" and ran.exit_code == 0
  ran.stdout
}

pub fn refusal(message: Str) -> CommandResult {
  CommandResult { exit_code: 1, stderr: "cores: {message}\n" }
}

pub fn printed(lines: [Text]) -> CommandResult {
  CommandResult { exit_code: 0, stdout: "{lines.join("\n")}\n" }
}

// Runs a command that has to be refused with this message, and to leave the ledger as it was.
pub fn expect_refused(command: Str, message: Str) {
  before = read_file("data/ledger.json")
  expect run_command(command) == refusal(message)
  expect read_file("data/ledger.json") == before
}

// Runs the commands side by side. The test is repeated with their steps in other orders.
pub fn run_at_once(commands: [Str]) -> List<CommandResult> {
  simulate(only: [], () => tasks.map_index(commands.size, at => run_command(commands[at])))
}

pub fn saved_ledger() -> Text {
  read_file("data/ledger.json") else panic("a command has saved it")
}

// ## Importing

pub fn write_purchases(rows: [Str]) {
  write_file("purchases.csv", "supplier,reference,part,deposit,return_by\n{rows.join("\n")}")
}

// Imports these purchases, and tells the suppliers about them.
pub fn buy(rows: [Str]) -> Text {
  for row in rows {
    [supplier, reference, _, amount, date] =
      row.split(',').list() else panic("a row has five cells")
    cents = parts.Money.read(amount)?.units else panic("that's an amount")
    return_by = time.Date.parse(date) else panic("that's a date")
    Peers.add_terms("{supplier} {reference}", Terms { cents, return_by })
  }

  write_purchases(rows)
  cores("purchases purchases.csv")
}

// Buys deposits of 80.00 from the first supplier. D1 has 5 days left, D2 has 6, and so on.
pub fn buy_alternators(count: Int) {
  for n in 1..=count { _ = buy(["first,D{n},ALT-1,80,{samples.day(4 + n)}"]) }
}

pub fn import_batch(rows: [Text]) -> CommandResult {
  write_file("batch.csv", "tag,part,condition\n{rows.join("\n")}")
  run_command("scan-batch batch.csv")
}

pub fn import_table(supplier: Str, rows: [Str]) -> Text {
  write_file("table.csv", "group,part\n{rows.join("\n")}\n")
  cores("interchange {supplier} table.csv")
}

// ## Slow suppliers

// The program waits 30 s for a reply. A supplier acts on a call at once, however late it replies.
const slow_reply = Behavior { delay: 20s }
pub const lost_reply = Behavior { delay: 1m }

// The reply comes in time, but a test can do something else while the program waits for it.
pub fn slow_replies_from(supplier: Str) { set_peer_behavior(supplier, slow_reply) }

// The supplier acts on each call, but the program has given up before the reply comes.
pub fn lose_replies_from(supplier: Str) { set_peer_behavior(supplier, lost_reply) }

// ## Where stories start

// Claim 1 has T1 for 80.00 and T2 for 40.00. T3 was rejected in claim 2, and accepted in claim 3.
pub const ledger_before_shipping: [u8] = embed "../test/ledger_before_shipping.json"

// The first supplier accepts T1 and T2 in claim 1, against D1 and D2.
pub fn accept_two() {
  _ = buy(["first,D1,ALT-1,80,2027-06-01", "first,D2,ALT-1,80,2027-06-02"])
  for tag in ["T1", "T2"] { _ = cores("scan {tag} ALT-1") }
  _ = cores("file")
}

// T1 is accepted in claim 1, and T2 stays on the shelf.
pub fn accept_one_of_two() {
  buy_alternators(2)
  for scanned in ["T1 ALT-1", "T2 STR-7"] { _ = cores("scan {scanned}") }
  _ = cores("file")
}

// The first supplier will refuse T1 in a claim and T3 in an inquiry, and accept T2 at its second
// try.
pub fn stock_for_both_suppliers() {
  _ = buy([
    "first,D1,ALT,80,2027-03-10", "first,D2,ALT,70,2027-03-20", "second,D3,ALT,60,2027-03-20",
  ])
  _ = buy(["second,D4,STR,30,2027-03-20"])
  for scanned in ["T1 ALT", "T2 ALT --damaged", "T3 STR"] { _ = cores("scan {scanned}") }
  Peers.reject("first T3", "core_refused")
  Peers.reject("first T1", "core_refused")
  Peers.reject("first D2", "deposit_closed")
}

// Starts a run that has finished with the first supplier, and waits 20 s for the second.
pub fn start_filing_with_second() -> HostProcess {
  _ = buy(["second,E1,STR,30,2027-03-20"])
  _ = cores("scan S1 STR")
  Peers.reject("first S1", "core_refused")
  slow_replies_from("second")
  earlier = copy Peers.accepted
  filer = start_command("file")
  wait(5s)
  expect Peers.accepted == earlier + ["second S1 E1 3000"]
  filer
}

pub type Fate = accepted | rematched | rejected | withdrawn | unanswered

// Scans a core of a part of its own, and files it.
pub fn file_one(tag: Str, fate: Fate) {
  _ = buy(["first,{tag}-A,P-{tag},80,2027-03-10", "first,{tag}-B,P-{tag},80,2027-03-20"])
  _ = cores("scan {tag} P-{tag}")
  match fate {
    :accepted => {}
    :rematched => Peers.reject("first {tag}-A", "invoice_disputed")
    :rejected => Peers.reject("first {tag}", "wrong_part")
    :withdrawn => Peers.withdraw_claims_at("first")
    :unanswered => lose_replies_from("first")
  }

  expect run_command("file").exit_code == if fate is :withdrawn | :unanswered { 3 } else { 0 }
  Peers.withdraw_claims_at("neither")
  set_peer("first", :ok)
}

// Pulls T1 while the first supplier gives no answer, and leaves it silent.
pub fn pull_unanswered(reason: Str) {
  set_peer("first", :status(503))
  ran = run_command("pull T1 {reason}")
  expect ran.exit_code == 3 and ran.stdout == ""
  expect ran.stderr.ends_with(
    "cores: T1 is off the slip but unconfirmed, so run `cores file` later\n"
  )
}

pub fn expect_t2_alone_on_slip() {
  expect cores("slip 1").ends_with("""
    Note
    T2   ALT-1  sound      ALT-1      D2           80.00    80.00

    1 core, 80.00 claimed

    """)
}

// The parts in a generated test.
pub table Stock | part: Str {
  alternator    | "ALT"
  starter       | "STR"
}

// ## Credits

test "each supplier's credits are compared, even if the other is down" {
  at_the_store(() => {
    stock_for_both_suppliers()
    _ = cores("file")
    first = "The first supplier: 40.00 expected, 40.00 received.\nDifferences: none\n\n"
    second = """
      The second supplier: 90.00 expected, 88.00 received.
      Differences: 2
      Claim  Tag  Expected  Received  Difference  Note
          3  T1      60.00     59.00       -1.00  short
          3  T3      30.00     29.00       -1.00  short


      """
    expect cores("credits") == first + second

    set_peer("first", :status(500))
    ran = run_command("credits")
    expect ran.exit_code == 3 and ran.stdout == second
    expect ran.stderr.contains("no answer from the first supplier")
  })
}

test "an unpaid core is not shipped, then due for 30 days, and then overdue" {
  at_the_store(() => {
    Peers.hold_payments()
    accept_two()
    expect cores("credits").count("-80.00  not shipped\n") == 2

    _ = cores("ship 1")
    wait(24h * 30)
    expect cores("credits").count("-80.00  due by 2027-03-31\n") == 2

    wait(24h)
    expect cores("credits").count("-80.00  overdue\n") == 2
    expect cores("TZ=HST10 credits").count("-80.00  due by 2027-03-31\n") == 2
  })
}

test "each claim is due by its own shipping date" {
  at_the_store(() => {
    Peers.hold_payments()
    for tag in ["T1", "T2", "T3"] { file_one(tag, :accepted) }
    wait(24h * 31)
    for shipment in ["1 --on 2027-03-02", "3 --on 2027-03-01"] { _ = cores("ship {shipment}") }
    expect cores("credits").contains("""
          1  T1      80.00      0.00      -80.00  due by 2027-04-01
          2  T2      80.00      0.00      -80.00  not shipped
          3  T3      80.00      0.00      -80.00  overdue

      """)
  })
}

// ## Writing off

test "a write-off clears a short payment, and a later payment still shows" {
  at_the_store(() => {
    Peers.hold_payments()
    accept_two()
    _ = cores("ship 1")
    Peers.pay(1, "T1", 5000)
    Peers.pay(1, "T2", 8000)
    (slip, status) = (cores("slip 1"), cores("status"))

    expect cores("write-off 1 T1 30") == "Wrote off 30.00 of 80.00 for T1 in claim 1.\n"
    expect cores("slip 1") == slip and cores("status") == status
    expect cores("credits") == """
      The first supplier: 130.00 expected, 130.00 received, 30.00 written off.
      Differences: none

      The second supplier: 0.00 expected, 0.00 received.
      Differences: none


      """

    Peers.pay(1, "T1", 3000)
    expect cores("credits").contains("    1  T1      50.00     80.00       30.00  over\n")

    expect cores("write-off 1 T1 0") == "Wrote off 0.00 of 80.00 for T1 in claim 1.\n"
    expect cores("credits")
      .starts_with("The first supplier: 160.00 expected, 160.00 received.\nDifferences: none\n")
  })
}

test "a write-off is only for a core on that claim's slip, and no more than was claimed" {
  at_the_store(() => {
    accept_two()
    _ = cores("pull T1 damaged")
    _ = cores("file")
    expect_refused("write-off 2 T1 0", "claim 2 hasn't shipped")

    for number in 1..=2 { _ = cores("ship {number}") }
    expect_refused("write-off 1 T1 10", "T1 isn't on the slip of claim 1")
    expect_refused("write-off 2 T2 10", "T2 isn't on the slip of claim 2")
    for number in [-1, 0, 3] {
      expect_refused("write-off {number} T1 10", "there's no such claim")
    }

    for amount in ["-0.01", "40.01", "9999999999"] {
      expect_refused(
        "write-off 2 T1 {amount}",
        "a write-off has to be from 0.00 to the 40.00 that was claimed",
      )
    }

    for amount in ["all", "1.005"] { expect run_command("write-off 2 T1 {amount}").exit_code == 2 }
    expect cores("write-off 2 T1 40") == "Wrote off 40.00 of 40.00 for T1 in claim 2.\n"
  })
}

test "two people can ship and write off at once" {
  at_the_store(() => {
    accept_two()
    check_concurrent("write-off 1 T1 30", "ship 1", reads: ["status", "credits"])
  })
}
