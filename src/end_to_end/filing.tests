// Filing claims with suppliers that answer.
import server/scenarios { Peers, run_command, set_peer, start_command, wait }
import ../claims
import ../fake_suppliers { Suppliers, Terms }
import ../main {
  Stock, at_the_store, buy, buy_alternators, cores, expect_refused, import_table, lose_replies_from,
  slow_replies_from, start_filing_with_second, without_settings,
}
import ../parts { Supplier }
import ../samples

with scenarios
with Peers = Suppliers {}

// ## Filing

test "cores are claimed once, against interchangeable parts, for what they're worth" {
  at_the_store(() => {
    _ = import_table("first", ["G,ALT", "G,ALT-B"])
    _ = buy([
      "first,D1,ALT,80,2027-03-31", "first,D2,ALT-B,70,2027-03-01", "first,D3,STR,40,2027-02-28",
    ])
    for scanned in ["T1 ALT --damaged", "T2 ALT", "T3 STR", "T4 PUMP"] {
      _ = cores("scan {scanned}")
    }

    expect cores("file") == """
      Claim 1 to the first supplier: 3 of 3 accepted, for 130.00.
      Nothing more can be claimed. Cores on the shelf: 1.

      """
    expect cores("file") == "Nothing more can be claimed. Cores on the shelf: 1.\n"
    expect Peers.accepted == ["first T2 D2 7000", "first T3 D3 2000", "first T1 D1 4000"]
    expect_refused("discard T1", "T1 is in a live claim")
  })
}

test "rejected lines are rematched, and a refused core goes to the second supplier" {
  at_the_store(() => {
    _ = buy([
      "first,D1,ALT,80,2027-03-10", "first,D2,ALT,70,2027-03-20", "second,D1,ALT,60,2027-03-02",
    ])
    for tag in ["T1", "T2"] { _ = cores("scan {tag} ALT") }
    Peers.reject("first D1", "deposit_closed")
    Peers.reject("first T2", "core_refused")

    expect cores("file") == """
      Claim 1 to the first supplier: 0 of 2 accepted, for 0.00.
        T1 against D1: deposit unknown or already refunded
        T2 against D2: core refused
      Claim 2 to the first supplier: 1 of 1 accepted, for 70.00.
      Claim 3 to the second supplier: 1 of 1 accepted, for 60.00.
      Nothing more can be claimed. Cores on the shelf: 0.

      """
    expect Peers.accepted == ["first T1 D2 7000", "second T2 D1 6000"]
  })
}

test "a core with no deposit at the first supplier still waits for its refusal" {
  at_the_store(() => {
    _ = buy(["second,D1,ALT,60,2027-03-20", "second,D2,ALT,50,2027-03-20"])
    for tag in ["T1", "T2"] { _ = cores("scan {tag} ALT") }
    Peers.reject("first T2", "core_refused")

    set_peer("first", :status(500))
    expect run_command("file").exit_code == 3 and Peers.accepted.is_empty()

    set_peer("first", :ok)
    expect cores("file") == """
      Asked the first supplier about 2 unmatched cores: 1 refused.
        T1 wasn't refused: look for its purchase from the first supplier
      Claim 1 to the second supplier: 1 of 1 accepted, for 60.00.
      Nothing more can be claimed. Cores on the shelf: 1.

      """
    expect Peers.accepted == ["second T2 D1 6000"]
  })
}

test "a core that was refused in an inquiry doesn't keep an urgent deposit from another" {
  at_the_store(() => {
    _ = buy(["second,D1,ALT,60,2027-03-20"])
    for tag in ["T1", "T2"] {
      _ = cores("scan {tag} ALT")
      Peers.reject("first {tag}", "core_refused")
    }

    expect cores("file").contains("2 unmatched cores: 2 refused")

    _ = buy(["first,D2,ALT,80,2027-03-01", "first,D3,ALT,80,2027-06-01"])
    _ = cores("scan T3 ALT")
    _ = cores("file")
    expect Peers.accepted == ["second T1 D1 6000", "first T3 D2 8000"]
  })
}

test "a tag that's used again goes to the first supplier again" {
  at_the_store(() => {
    buy_alternators(1)
    _ = cores("scan T1 ALT-1")
    Peers.reject("first T1", "core_refused")
    expect cores("file").contains("T1 against D1: core refused")

    _ = cores("discard T1")
    _ = cores("scan T1 ALT-1")
    Peers.forget("T1")
    _ = buy(["second,D2,ALT-1,60,2027-03-10"])
    _ = cores("file")
    expect Peers.accepted == ["first T1 D1 8000"]
  })
}

test "a refusal that's on its way doesn't land on the next core with that tag" {
  at_the_store(() => {
    _ = buy(["second,D1,ALT,60,2027-03-10"])
    _ = cores("scan T1 ALT")
    Peers.reject("first T1", "core_refused")
    slow_replies_from("first")
    filer = start_command("file")
    wait(1s)

    expect Peers.refused_by_first.has("T1")
    _ = cores("discard T1")
    _ = cores("scan T1 ALT")
    Peers.forget("T1")
    expect filer.wait_for_exit(5m) == 0 and Peers.accepted.is_empty()
  })
}

test "a claim is priced by the store's own calendar" {
  at_the_store(() => {
    _ = buy(["first,D1,ALT,80,2027-02-28"])
    _ = cores("scan T1 ALT")

    // It's still February 28 at the store. The fake goes by UTC, so it's given the next day.
    Peers.add_terms("first D1", Terms { cents: 8000, return_by: samples.day(0) })
    _ = cores("TZ=HST10 file")
    expect Peers.accepted == ["first T1 D1 8000"]
  })
}

test "a core that's rematched after midnight is priced for the new day" {
  at_the_store(() => {
    _ = buy(["first,D1,ALT,80,2027-03-01", "first,D2,ALT,70,2027-03-01"])
    _ = cores("scan T1 ALT")
    Peers.reject("first D1", "deposit_closed")
    slow_replies_from("first")
    wait(15h - 10s)
    expect cores("file").contains("T1 against D1")
    expect Peers.accepted == ["first T1 D2 3500"]
  })
}

test "filing needs both suppliers' settings" {
  without_settings(() => {
    _ = cores("scan T1 ALT")
    ran = run_command("file")
    expect ran.exit_code == 2 and ran.stderr.contains("FIRST_SUPPLIER_URL")
  })
}

table Due   | date: Str {
  yesterday | "2027-02-28"
  today     | "2027-03-01"
  later     | "2027-03-20"
}

data Scanned { stock: Stock, is_damaged: Bool, first: claims.Reason?, second: claims.Reason? }
data Bought { supplier: Supplier, stock: Stock, due: Due, is_closed: Bool }
type Scans = List<Scanned> where it.size <= 6
type Purchases = List<Bought> where it.size <= 8

// The fake suppliers check each line as it arrives.
test "whatever is rejected, filing keeps the rules and finishes in one run" (
  scans: Scans,
  purchases: Purchases,
) {
  at_the_store(() => {
    _ = buy([])  // This starts the ledger, even if nothing is drawn.
    for n, bought in purchases {
      _ = buy(["{bought.supplier.name},D{n},{bought.stock.part},80,{bought.due.date}"])
      if bought.is_closed {
        Peers.reject("{bought.supplier.name} D{n}", "deposit_closed")
      }
    }

    for n, scanned in scans {
      _ = cores(
        "scan T{n} {scanned.stock.part} {if scanned.is_damaged { "--damaged" } else { "" }}"
      )
      if scanned.first is some(reason) { Peers.reject("first T{n}", reason.name) }
      if scanned.second is some(reason) { Peers.reject("second T{n}", reason.name) }
    }

    expect cores("file").ends_with("shelf: {scans.size - Peers.accepted.size}.\n")
    expect not cores("file").contains("Claim ")
  })
}

// ## Changes while filing

test "a core that's scanned while the second supplier is slow is claimed in that run" {
  at_the_store(() => {
    buy_alternators(1)
    filer = start_filing_with_second()
    _ = cores("scan T1 ALT-1")
    expect filer.wait_for_exit(5m) == 0 and Peers.accepted.has("first T1 D1 8000")
  })
}

test "a run that passes midnight gives the first supplier's rejected cores their fresh start" {
  at_the_store(() => {
    buy_alternators(1)
    _ = cores("scan T1 ALT-1")
    Peers.reject("first T1", "on_hold")
    wait(15h - 10s)
    filer = start_filing_with_second()
    Peers.stop_rejecting()
    expect filer.wait_for_exit(5m) == 0 and Peers.accepted.has("first T1 D1 8000")
  })
}

test "a deposit that the second supplier's late answer frees is claimed in that run" {
  at_the_store(() => {
    _ = buy(["second,E1,STR,30,2027-03-01", "second,E2,PUMP,20,2027-03-20"])
    _ = cores("scan T1 STR")
    for what in ["first T1", "first T2", "second T1"] { Peers.reject(what, "core_refused") }
    lose_replies_from("second")
    expect run_command("file").exit_code == 3

    for scanned in ["T2 STR", "T3 PUMP"] { _ = cores("scan {scanned}") }
    set_peer("second", :ok)
    expect cores("file").count("T3 wasn't refused") == 1
    expect Peers.accepted == ["second T2 E1 3000"]
  })
}
