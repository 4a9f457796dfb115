// Filing through errors, lost replies, crashes and simultaneous runs.
import server/scenarios {
  Behavior, CommandResult, Peers, checkpoint, run_command, set_peer, set_peer_behavior,
  start_command, wait, write_file,
}
import ../fake_suppliers { Suppliers }
import ../main {
  at_the_store, buy, buy_alternators, cores, expect_refused, lose_replies_from, lost_reply,
  run_at_once, saved_ledger, slow_replies_from, stock_for_both_suppliers,
}

with scenarios
with Peers = Suppliers {}

// ## Failures while filing

fn expect_each_claimed_once() {
  expect cores("file").ends_with("Cores on the shelf: 0.\n")
  expect Peers.accepted.sorted() == ["first T2 D1 4000", "second T1 D3 6000", "second T3 D4 3000"]
}

test "an error or a lost reply from the first supplier sends nothing to the second" {
  at_the_store(() => {
    stock_for_both_suppliers()
    trouble = each(
      Behavior { response: :status(400) },
      Behavior { response: :status(503) },
      lost_reply,
      Behavior { body: `{"state":"decided","lines":[]}` },
    )
    set_peer_behavior("first", trouble)
    since = checkpoint()
    for _ in 0..2 { expect run_command("file").exit_code == 3 }
    expect since.outgoing_calls("PUT").all(call => call.contains(`"number":1,`))
    expect_refused("discard T1", "T1 is in a live claim")

    set_peer("first", :ok)
    expect_each_claimed_once()
  })
}

test "a supplier that withdraws every claim gets one in each run, and the other goes on" {
  at_the_store(() => {
    _ = buy(["first,D1,ALT,80,2027-03-10", "second,D2,STR,30,2027-03-20"])
    for scanned in ["T1 ALT", "T2 STR"] { _ = cores("scan {scanned}") }
    Peers.reject("first T2", "core_refused")
    Peers.withdraw_claims_at("second")
    expect run_command("file").exit_code == 3 and Peers.answers.size == 2

    _ = buy(["first,D3,ALT,70,2027-03-10"])
    _ = cores("scan T3 ALT")
    Peers.withdraw_claims_at("first")
    expect run_command("file") == CommandResult {
      exit_code: 3,
      stdout: """
        Claim 3 to the first supplier: withdrawn.
        Claim 4 to the second supplier: 1 of 1 accepted, for 30.00.

        """,
      stderr: """
        cores: no answer from the first supplier: it withdrew claim 3 without deciding it
        cores: filing isn't finished, so run `cores file` again later

        """,
    }

    Peers.withdraw_claims_at("neither")
    _ = cores("file")
    expect Peers.accepted == ["first T1 D1 8000", "second T2 D2 3000", "first T3 D3 7000"]
  })
}

test "a claim that never arrived is priced again after its deposit expires" {
  at_the_store(() => {
    _ = buy(["first,D1,ALT,80,2027-03-01"])
    _ = cores("scan T1 ALT")
    set_peer("first", :status(503))
    expect run_command("file").exit_code == 3

    wait(24h)
    set_peer("first", :ok)
    expect cores("file").starts_with("Claim 1 to the first supplier: withdrawn.\n")
    expect Peers.accepted == ["first T1 D1 4000"]
  })
}

// Files while the first supplier is busy, and asks to be tried again in 20 s.
fn file_while_busy() -> Int? {
  set_peer_behavior("first", Behavior { response: :status(429), headers: [("retry-after", "20")] })
  filer = start_command("file")
  wait(5s)
  set_peer("first", :ok)
  filer.wait_for_exit(5m)
}

test "a claim is sent again in the same run if the supplier was busy" {
  at_the_store(() => {
    _ = buy(["first,D1,ALT,80,2027-03-01"])
    _ = cores("scan T1 ALT")
    expect file_while_busy() == 0 and Peers.accepted == ["first T1 D1 8000"]
  })
}

test "a claim isn't sent again after midnight, when its deposit has expired" {
  at_the_store(() => {
    _ = buy(["first,D1,ALT,80,2027-03-01"])
    _ = cores("scan T1 ALT")
    wait(15h - 10s)
    expect file_while_busy() == 3 and Peers.accepted.is_empty()

    _ = cores("file")
    expect Peers.accepted == ["first T1 D1 4000"]
  })
}

test "a claim that arrived in time keeps its full value, though its answer was lost" {
  at_the_store(() => {
    _ = buy(["first,D1,ALT,80,2027-03-01"])
    _ = cores("scan T1 ALT")
    lose_replies_from("first")
    expect run_command("file").exit_code == 3

    wait(24h)
    set_peer("first", :ok)
    expect cores("file").starts_with("Claim 1 to the first supplier: 1 of 1 accepted, for 80.00.\n")
    expect Peers.accepted == ["first T1 D1 8000"]
  })
}

test "the second supplier's unanswered claim holds up only its own next one" {
  at_the_store(() => {
    stock_for_both_suppliers()
    set_peer("second", :status(503))
    expect run_command("file").exit_code == 3

    _ = buy(["first,D5,PUMP,20,2027-03-20", "second,D6,STR,25,2027-03-20"])
    for scanned in ["T4 PUMP", "T5 STR"] { _ = cores("scan {scanned}") }
    Peers.reject("first T5", "core_refused")
    expect run_command("file").exit_code == 3
    expect Peers.accepted == ["first T2 D1 4000", "first T4 D5 2000"]
    expect cores("status").count("no answer yet") == 1

    set_peer("second", :ok)
    expect cores("file").ends_with("Cores on the shelf: 0.\n") and Peers.accepted.size == 5
  })
}

test "whatever fails, each core is claimed once" {
  set_time_limit(120s)
  at_the_store(() => {
    stock_for_both_suppliers()
    _ = simulate(() => run_command("file"))
    expect_each_claimed_once()
  })
}

test "two people can file at once, to unreliable suppliers" {
  set_time_limit(120s)
  at_the_store(() => {
    stock_for_both_suppliers()
    for name in ["first", "second"] { set_peer(name, :flaky(30), optional: true) }
    _ = run_at_once(["file", "file"])

    for name in ["first", "second"] { set_peer(name, :ok, optional: true) }
    expect_each_claimed_once()
  })
}

test "a second run waits its turn, and doesn't withdraw a claim that the first is sending" {
  at_the_store(() => {
    _ = buy(["first,D1,ALT,80,2027-03-10", "second,D2,STR,30,2027-03-20"])
    for scanned in ["T1 ALT", "T2 STR"] { _ = cores("scan {scanned}") }
    Peers.reject("first T2", "core_refused")
    slow_replies_from(each("first", "second"))
    since = checkpoint()
    sender = start_command("file")
    wait(1s)

    expect cores("status").contains("no answer yet")
    waited = run_command("file")
    expect waited.exit_code == 0
    expect waited.stderr == "cores: waiting for another run to finish filing\n"
    expect waited.stdout == "Nothing more can be claimed. Cores on the shelf: 0.\n"
    expect sender.wait_for_exit(5m) == 0
    expect not since.outgoing_calls("POST").any(call => call.contains("/withdrawal"))
    expect Peers.accepted == ["first T1 D1 8000", "second T2 D2 3000"]
  })
}

test "a run that's killed while it sends gives up its turn, and its claim isn't forgotten" {
  at_the_store(() => {
    buy_alternators(1)
    _ = cores("scan T1 ALT-1")
    slow_replies_from("first")
    sender = start_command("file")
    wait(1s)

    next = start_command("file")
    wait(1s)
    sender.signal(:kill)
    expect next.wait_for_exit(5m) == 0
    expect next.stdout().starts_with("Claim 1 to the first supplier: 1 of 1 accepted")
    expect Peers.accepted == ["first T1 D1 8000"]
  })
}

test "a core is either claimed or discarded, when both are tried at once" {
  at_the_store(() => {
    buy_alternators(1)
    _ = cores("scan T1 ALT-1")
    runs = run_at_once(["file", "discard T1"])
    expect runs[0].exit_code == 0
    expect (runs[1].exit_code, Peers.accepted.size) is (0, 0) | (1, 1)
  })
}

test "the counter can scan while a supplier is slow" {
  at_the_store(() => {
    _ = buy(["first,D1,ALT,80,2027-03-10", "first,D2,ALT,70,2027-03-20"])
    _ = cores("scan T1 ALT")
    slow_replies_from("first")
    filer = start_command("file")
    wait(1s)

    started = Clock.now()
    _ = cores("scan T2 ALT")
    expect Clock.now() - started < 5s
    expect filer.wait_for_exit(5m) == 0
    expect Peers.accepted == ["first T1 D1 8000", "first T2 D2 7000"]
  })
}

test "an answer isn't recorded in a ledger that was replaced during the call" {
  at_the_store(() => {
    buy_alternators(1)
    _ = cores("scan T1 ALT-1")
    backup = saved_ledger()
    slow_replies_from("first")
    filer = start_command("file")
    wait(1s)

    sent = saved_ledger()
    replacement = each(backup, sent.replace("T1", "T2"), sent.replace(`"key":"`, `"key":"other-`))
    write_file("data/ledger.json", replacement)
    expect filer.wait_for_exit(5m) == 2
    expect saved_ledger() == replacement
  })
}

test "a ledger that's restored from a backup doesn't take an old claim's answer for a new one" {
  at_the_store(() => {
    _ = buy(["first,D1,ALT,80,2027-03-10", "first,D2,STR,30,2027-03-10"])
    backup = saved_ledger()
    _ = cores("scan T1 ALT")
    _ = cores("file")

    write_file("data/ledger.json", backup)
    _ = cores("scan T2 STR")
    _ = cores("file")
    expect Peers.accepted == ["first T1 D1 8000", "first T2 D2 3000"]
  })
}

// ## Trouble at the first supplier

// Files, and returns the exit code and the calls that the suppliers got.
fn file_and_listen() -> (Int, Text) {
  earlier = Peers.heard.size
  ran = run_command("file")
  (ran.exit_code, Peers.heard[earlier..].join(", "))
}

// T3's only deposit is at the second supplier, on its last day. The first will refuse T3.
fn scan_for_second() {
  _ = buy(["second,E1,STR-7,45,2027-03-01"])
  _ = cores("scan T3 STR-7")
  Peers.reject("first T3", "core_refused")
}

test "a pull that's stuck at the first supplier doesn't keep a core from the second" {
  at_the_store(() => {
    buy_alternators(2)
    for command in ["scan T1 ALT-1", "file"] { _ = cores(command) }
    Peers.get_stuck_on("first cancellation")
    expect run_command("pull T1 lost").exit_code == 3

    _ = cores("scan T2 ALT-1")
    scan_for_second()
    if each(false, true) {
      Peers.get_stuck_on("first inquiry")
      expect file_and_listen() == (3, "first cancellation T1, first inquiry T3")
      return
    }

    expect file_and_listen() == (3, "first cancellation T1, first inquiry T3, second claim T3")
    expect Peers.accepted.last() == "second T3 E1 4500" and Peers.accepted_in["T3"] == 2
    status = cores("status")
    expect status.contains("Condition\nT2   ALT-1  sound\n\n") and status.contains("1 unconfirmed")
  })
}

test "a claim that's stuck at the first supplier doesn't keep a core from the second" {
  at_the_store(() => {
    buy_alternators(2)
    _ = cores("scan T1 ALT-1")
    scan_for_second()
    for call in ["first claim", "first withdrawal"] { Peers.get_stuck_on(call) }
    expect file_and_listen() == (3, "first claim T1, first inquiry T3, second claim T3")
    expect Peers.accepted == ["second T3 E1 4500"]
    expect cores("status").contains("1  first     2027-03-01  no answer yet\n")
  })
}

type Trouble = stuck_pull | stuck_old_claim | stuck_new_claim | withdrawn_claim
data Waiting { is_bought_at_first: Bool, is_bought_at_second: Bool, is_refused: Bool }
type Shelf = List<Waiting> where it.size <= 6

// Has the first supplier fail over the core X, in the next filing. Returns the call that will fail.
fn start_trouble(trouble: Trouble) -> Text {
  _ = buy(["first,DX,PUMP,20,2027-03-20", "second,EX,PUMP,20,2027-03-20"])
  _ = cores("scan X PUMP")
  match trouble {
    :stuck_pull => {
      _ = cores("file")
      Peers.get_stuck_on("first cancellation")
      expect run_command("pull X lost").exit_code == 3
      "first cancellation X"
    }
    :stuck_old_claim => {
      for call in ["first claim", "first withdrawal"] { Peers.get_stuck_on(call) }
      expect run_command("file").exit_code == 3
      "first withdrawal"
    }
    :stuck_new_claim => {
      Peers.get_stuck_on("first claim")
      "first claim X"
    }
    :withdrawn_claim => {
      Peers.withdraw_claims_at("first")
      "first claim X"
    }
  }
}

test "after any trouble, the first supplier gets just its inquiry, and the second what it refuses" (
  trouble: Trouble,
  shelf: Shelf,
  is_inquiry_stuck: Bool,
) {
  at_the_store(() => {
    var calls = start_trouble(trouble), asked = "", refused = ""
    if is_inquiry_stuck { Peers.get_stuck_on("first inquiry") }
    for n, core in shelf {
      _ = cores("scan T{n} P{n}")
      if core.is_bought_at_second { _ = buy(["second,E{n},P{n},45,2027-03-01"]) }
      if core.is_refused { Peers.reject("first T{n}", "core_refused") }
      if core.is_bought_at_first {
        _ = buy(["first,D{n},P{n},80,2027-03-20"])
        if trouble is :stuck_new_claim | :withdrawn_claim { calls.add(" T{n}") }
      } else if core.is_bought_at_second {
        asked.add(" T{n}")
        if core.is_refused and not is_inquiry_stuck { refused.add(" T{n}") }
      }
    }

    if not asked.is_empty() { calls.add(", first inquiry{asked}") }
    if not refused.is_empty() { calls.add(", second claim{refused}") }
    expect file_and_listen() == (3, calls)
  })
}
