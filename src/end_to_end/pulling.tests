// Taking a lost or damaged core out of its claim.
import server/scenarios {
  HostProcess, Peers, checkpoint, run_command, set_peer, start_command, wait, write_file,
}
import ../fake_suppliers { Suppliers }
import ../main {
  accept_two, at_the_store, buy, buy_alternators, cores, expect_refused, expect_t2_alone_on_slip,
  pull_unanswered, run_at_once, saved_ledger, slow_replies_from, start_filing_with_second,
}

with scenarios
with Peers = Suppliers {}

// ## Pulling

test "a core that's pulled as damaged is claimed again at half value" {
  at_the_store(() => {
    Peers.hold_payments()
    accept_two()
    expect cores("pull t1 damaged") == "Pulled T1 from claim 1 as damaged.\n"
    expect_t2_alone_on_slip()
    expect cores("status").ends_with("  2 of 2 accepted, for 160.00, 1 pulled  not yet\n")

    expect cores("file").starts_with("Claim 2 to the first supplier: 1 of 1 accepted, for 40.00.\n")
    expect Peers.accepted.last() == "first T1 D1 4000"

    Peers.pay(1, "T1", 8000)
    expect cores("credits").starts_with("""
      The first supplier: 120.00 expected, 80.00 received.
      Differences: 3
      Claim  Tag  Expected  Received  Difference  Note
          1  T2      80.00      0.00      -80.00  not shipped
          2  T1      40.00      0.00      -40.00  not shipped
          1  T1       0.00     80.00       80.00  not expected
      """)
  })
}

test "a core that's pulled as lost is forgotten, and its tag is free" {
  at_the_store(() => {
    accept_two()
    expect cores("pull T1 lost") == "Pulled T1 from claim 1 as lost.\n"
    expect cores("status").starts_with("Cores on the shelf: none\n\nOpen deposits: 1\n")
    expect_refused("pull T1 lost", "no core has the tag T1")
    expect cores("scan T1 STR") == "Scanned T1, a sound STR.\n"
    expect_refused("pull T1 lost", "no supplier has accepted T1")
  })
}

test "an unanswered pull is tried again even after the rest has shipped, for the latest reason" {
  at_the_store(() => {
    accept_two()
    (earlier, latest, shelf) = each(("lost", "damaged", "1"), ("damaged", "lost", "none"))
    pull_unanswered(earlier)
    expect_refused("scan T1 ALT-1", "T1 is in claim 1: if this is another core, give it a new tag")
    expect cores("ship 1") == "Claim 1 shipped on 2027-03-01: 1 core, 80.00.\n"
    expect_refused("pull T2 lost", "T2 has shipped in claim 1")

    set_peer("first", :ok)
    expect cores("pull T1 {latest}") == "Pulled T1 from claim 1 as {latest}.\n"
    expect cores("status").starts_with("Cores on the shelf: {shelf}\n")
    expect_t2_alone_on_slip()
  })
}

// The first supplier refuses T1 when it's asked, and the second accepts it in claim 1, against E1.
fn accept_at_second() {
  _ = buy(["second,E1,ALT-1,80,2027-06-01"])
  _ = cores("scan T1 ALT-1")
  Peers.reject("first T1", "core_refused")
  _ = cores("file")
}

test "a core that's pulled from the second supplier as damaged waits for a new refusal" {
  at_the_store(() => {
    accept_at_second()
    since = checkpoint()
    expect cores("pull T1 damaged") == "Pulled T1 from claim 1 as damaged.\n"
    expect since.outgoing_calls("POST").size == 1 and Peers.cancelled.size == 1
    for command in ["slip 1", "ship 1"] {
      expect_refused(command, "every accepted core in that claim was pulled")
    }

    expect cores("file") == """
      Asked the first supplier about 1 unmatched core: 1 refused.
      Claim 2 to the second supplier: 1 of 1 accepted, for 40.00.
      Nothing more can be claimed. Cores on the shelf: 0.

      """
    expect Peers.accepted == ["second T1 E1 8000", "second T1 E1 4000"]
  })
}

test "a pull needs only its own supplier's settings, and without them changes nothing" {
  at_the_store(() => {
    accept_at_second()
    before = saved_ledger()
    setting = each("URL", "TOKEN")
    ran = run_command("SECOND_SUPPLIER_{setting}= pull T1 lost")
    expect ran.exit_code == 2 and ran.stderr.contains("SECOND_SUPPLIER_{setting}")
    expect saved_ledger() == before
    expect cores("FIRST_SUPPLIER_{setting}= pull T1 lost") == "Pulled T1 from claim 1 as lost.\n"
  })
}

// ## Following up pulls

test "filing follows up an unconfirmed pull before it makes a new claim" {
  at_the_store(() => {
    accept_two()
    pull_unanswered("lost")
    expect_t2_alone_on_slip()
    expect cores("status").contains("Open deposits: none")
    expect cores("status").ends_with("for 160.00, 1 pulled, 1 unconfirmed  not yet\n")
    expect cores("ship 1").ends_with(": 1 core, 80.00.\n")

    _ = cores("scan T3 ALT-1")
    since = checkpoint()
    expect run_command("file").exit_code == 3 and since.outgoing_calls("PUT").is_empty()

    set_peer("first", :ok)
    expect cores("file") == """
      Pulled T1 from claim 1 as lost.
      Claim 2 to the first supplier: 1 of 1 accepted, for 80.00.
      Nothing more can be claimed. Cores on the shelf: 0.

      """
    expect Peers.accepted.last() == "first T3 D1 8000"
  })
}

test "after one unconfirmed pull, the first supplier only gets its inquiry, and the second goes on" {
  at_the_store(() => {
    _ = buy(["first,D9,PUMP,30,2027-06-01", "second,E1,STR,30,2027-06-01"])
    _ = cores("scan S1 PUMP")
    Peers.reject("first S1", "core_refused")
    accept_two()
    pull_unanswered("lost")
    expect run_command("pull T2 lost").exit_code == 3

    // There's now a claim to make to each supplier, and a core to ask the first about.
    _ = buy(["second,E2,PUMP,20,2027-06-01"])
    for scanned in ["S2 PUMP", "S3 STR"] { _ = cores("scan {scanned}") }
    set_peer("first", :status(404))
    since = checkpoint()
    expect run_command("file").exit_code == 3
    posts = since.outgoing_calls("POST")
    expect posts.size == 2 and posts[1].contains("/inquiries")
    expect since.outgoing_calls("PUT").size == 1
    expect Peers.accepted.last() == "second S1 E2 2000"

    set_peer("first", :ok)
    expect cores("file")
      .starts_with("Pulled T1 from claim 1 as lost.\nPulled T2 from claim 1 as lost.\nClaim ")
  })
}

test "a damaged core that the second supplier releases goes back to the first in that run" {
  at_the_store(() => {
    accept_at_second()
    set_peer("second", :status(503))
    expect run_command("pull T1 damaged").exit_code == 3

    set_peer("second", :ok)
    expect cores("file") == """
      Pulled T1 from claim 1 as damaged.
      Asked the first supplier about 1 unmatched core: 1 refused.
      Claim 2 to the second supplier: 1 of 1 accepted, for 40.00.
      Nothing more can be claimed. Cores on the shelf: 0.

      """
  })
}

test "a pull that's made while filing waits for a supplier is followed up before the next claim" {
  at_the_store(() => {
    accept_two()
    _ = buy(["first,D3,ALT-1,80,2027-07-01", "first,D4,ALT-1,80,2027-07-02"])
    _ = cores("scan T3 ALT-1")
    Peers.reject("first D3", "deposit_closed")
    slow_replies_from("first")
    filer = start_command("file")
    wait(1s)

    set_peer("first", :status(404))
    expect run_command("pull T1 lost").exit_code == 3
    set_peer("first", :ok)
    expect filer.wait_for_exit(5m) == 0 and Peers.accepted.last() == "first T3 D1 8000"
  })
}

test "filing doesn't succeed with a pull that was made after it left that supplier" {
  at_the_store(() => {
    accept_two()
    filer = start_filing_with_second()
    set_peer("first", :status(404))
    expect run_command("pull T1 lost").exit_code == 3
    expect filer.wait_for_exit(5m) == 3
  })
}

test "repeating a pull that filing has confirmed doesn't cancel the core's new claim" {
  at_the_store(() => {
    accept_two()
    pull_unanswered("damaged")
    set_peer("first", :ok)
    expect cores("file").contains("Claim 2 to the first supplier: 1 of 1 accepted, for 40.00.\n")

    calls = Peers.heard.size
    for settings in ["", "FIRST_SUPPLIER_URL= FIRST_SUPPLIER_TOKEN="] {
      expect_refused("{settings} pull T1 damaged", "T1 is already claimed as damaged in claim 2")
    }

    expect Peers.heard.size == calls and cores("slip 2").contains("T1")
    expect cores("pull T1 lost") == "Pulled T1 from claim 2 as lost.\n"
    expect_refused("slip 2", "every accepted core in that claim was pulled")
  })
}

test "a core that was scanned as damaged is only pulled as damaged to follow up a pull" {
  at_the_store(() => {
    buy_alternators(1)
    for command in ["scan T1 ALT-1 --damaged", "file"] { _ = cores(command) }
    expect_refused("pull T1 damaged", "T1 is already claimed as damaged in claim 1")

    pull_unanswered("lost")
    set_peer("first", :ok)
    expect cores("pull T1 damaged") == "Pulled T1 from claim 1 as damaged.\n"
    for command in ["file", "ship 2"] { _ = cores(command) }
    expect_refused("pull T1 damaged", "T1 has shipped in claim 2")
  })
}

// ## Failures while pulling

// Files again, and checks that the store and the supplier agree on whether T1 was pulled.
fn is_claimed_again_as_damaged() -> Bool {
  expect cores("file").ends_with("Cores on the shelf: 0.\n")
  is_pulled = not cores("slip 1").contains("T1")
  expect Peers.cancelled.size == if is_pulled { 1 } else { 0 }
  expect Peers.accepted[2..].join(", ") == if is_pulled { "first T1 D1 4000" } else { "" }
  is_pulled
}

test "whatever fails, a pull that was reported or sent isn't forgotten" {
  set_time_limit(120s)
  at_the_store(() => {
    accept_two()
    ran = simulate(() => run_command("pull T1 damaged"))
    expect is_claimed_again_as_damaged() or ran.exit_code is not 0 | 3
  })
}

test "whatever fails while filing follows up a pull, the core is claimed again once" {
  set_time_limit(120s)
  at_the_store(() => {
    accept_two()
    pull_unanswered("damaged")
    set_peer("first", :ok)
    _ = simulate(() => run_command("file"))
    expect is_claimed_again_as_damaged()
  })
}

test "one person can pull while another files, with an unreliable supplier" {
  set_time_limit(120s)
  at_the_store(() => {
    accept_two()
    set_peer("first", :flaky(30), optional: true)
    runs = run_at_once(["pull T1 damaged", "file"])
    expect runs.all(ran => ran.exit_code is 0 | 3)

    set_peer("first", :ok, optional: true)
    expect is_claimed_again_as_damaged()
  })
}

test "a core either ships or is pulled, when both are tried at once" {
  at_the_store(() => {
    accept_two()
    runs = run_at_once(["ship 1", "pull T1 lost"])
    (figures, exit_code): (Str, Int) = if Peers.cancelled.is_empty() {
      ("2 cores, 160.00", 1)
    } else {
      ("1 core, 80.00", 0)
    }

    expect runs[0].stdout.ends_with(": {figures}.\n") and runs[1].exit_code == exit_code
    expect cores("slip 1").ends_with("{figures} claimed\n")
  })
}

// Starts a pull whose answer takes 20 s. Later calls are answered at once.
fn start_slow_pull(reason: Str) -> HostProcess {
  slow_replies_from("first")
  puller = start_command("pull T1 {reason}")
  wait(1s)
  set_peer("first", :ok)
  puller
}

test "a late confirmation doesn't touch the core's next claim" {
  at_the_store(() => {
    accept_two()
    puller = start_slow_pull("damaged")
    expect cores("file").starts_with("Pulled T1 from claim 1 as damaged.\nClaim 2 ")
    expect puller.wait_for_exit(5m) == 0
    expect puller.stdout() == "Pulled T1 from claim 1 as damaged.\n"
    expect is_claimed_again_as_damaged() and cores("slip 2").contains("T1")
  })
}

test "a reason that's given while the answer is on its way is the one that stands" {
  at_the_store(() => {
    accept_two()
    puller = start_slow_pull("lost")
    pull_unanswered("damaged")
    expect puller.wait_for_exit(5m) == 0
    expect puller.stdout() == "Pulled T1 from claim 1 as damaged.\n"
    expect cores("status").contains("T1   ALT-1  damaged\n")
  })
}

test "the rest of a claim can ship while a pull waits for its answer" {
  at_the_store(() => {
    accept_two()
    puller = start_slow_pull("lost")
    expect cores("ship 1").ends_with(": 1 core, 80.00.\n")
    expect cores("status").contains("1 unconfirmed")
    expect puller.wait_for_exit(5m) == 0
    expect cores("status").ends_with("1 pulled  2027-03-01\n")
  })
}

test "a confirmation isn't recorded in a ledger that was replaced during the call" {
  at_the_store(() => {
    accept_two()
    backup = saved_ledger()
    puller = start_slow_pull("lost")

    sent = saved_ledger()
    replacement = each(backup, sent.replace("T1", "T9"), sent.replace(`"key":"`, `"key":"other-`))
    write_file("data/ledger.json", replacement)
    expect puller.wait_for_exit(5m) == 2
    expect saved_ledger() == replacement
  })
}
