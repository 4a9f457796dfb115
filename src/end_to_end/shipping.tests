// Printing packing slips, and recording that a claim has left.
import server/scenarios { Peers, run_command, set_peer, wait, write_file }
import ../fake_suppliers { Suppliers }
import ../main {
  accept_two, at_the_store, buy, buy_alternators, cores, expect_refused, import_table,
  ledger_before_shipping, without_settings,
}
import ../parts { Supplier }

with scenarios
with Peers = Suppliers {}

// ## Packing slips

test "a slip lists the accepted cores, and no others" {
  at_the_store(() => {
    _ = buy([
      "first,D1,ALT,80,2027-03-10", "first,D2,STR,45.50,2027-02-20", "first,D3,PUMP,20,2027-03-10",
    ])
    for scanned in ["T1 ALT", "T2 STR --damaged", "T3 PUMP"] { _ = cores("scan {scanned}") }
    Peers.reject("first T3", "wrong_part")
    _ = cores("file")

    expect cores("slip 1") == """
      PACKING SLIP
      To:     the first supplier
      RMA:    R-1
      Claim:  1, filed 2027-03-01

      Tag  Part  Condition  Bought as  Reference  Deposit  Claimed  Note
      T1   ALT   sound      ALT        D1           80.00    80.00
      T2   STR   damaged    STR        D2           45.50    11.37  expired 2027-02-20

      2 cores, 91.37 claimed

      """
    expect cores("status")
      .ends_with("    1  first     2027-03-01  2 of 3 accepted, for 91.37  not yet\n")
    expect_refused("slip {each(-1, 0, 2)}", "there's no such claim")
  })
}

test "a deposit that was claimed on its last day isn't marked expired, even on a later slip" {
  at_the_store(() => {
    _ = buy(["first,D1,ALT,80,2027-03-01", "first,D2,ALT,80,2027-02-28"])
    for tag in ["T1", "T2"] { _ = cores("scan {tag} ALT") }
    _ = cores("file")

    wait(each(0h, 48h))
    expect cores("slip 1").contains("""
      T1   ALT   sound      ALT        D1           80.00    80.00
      T2   ALT   sound      ALT        D2           80.00    40.00  expired 2027-02-28

      """)
  })
}

test "a rematched core is only on the slip of the claim that it was accepted in" {
  at_the_store(() => {
    _ = import_table("first", ["G,ALT", "G,ALT-B"])
    _ = buy([
      "first,D1,ALT,80,2027-03-10", "first,D2,ALT,80,2027-03-11", "first,D3,ALT-B,70,2027-03-12",
    ])
    for tag in ["T1", "T2"] { _ = cores("scan {tag} ALT") }
    Peers.reject("first D1", "deposit_closed")
    _ = cores("file")

    expect not cores("slip 1").contains("T1")
    expect cores("slip 2") == """
      PACKING SLIP
      To:     the first supplier
      RMA:    R-2
      Claim:  2, filed 2027-03-01

      Tag  Part  Condition  Bought as  Reference  Deposit  Claimed  Note
      T1   ALT   sound      ALT-B      D3           70.00    70.00

      1 core, 70.00 claimed

      """
  })
}

test "there's no slip for a claim that's unanswered, withdrawn or rejected" {
  at_the_store(() => {
    buy_alternators(1)
    _ = cores("scan T1 ALT-1")
    Peers.reject("first T1", "wrong_part")
    set_peer("first", :status(503))
    expect run_command("file").exit_code == 3
    for command in ["slip 1", "ship 1"] {
      expect_refused(command, "the supplier hasn't answered that claim, so don't ship it yet")
    }

    set_peer("first", :ok)
    _ = cores("file")
    for command in ["slip 1", "ship 1", "slip 2", "ship 2"] {
      expect_refused(command, "the supplier accepted no core in that claim")
    }

    expect not cores("status").contains("not yet")
  })
}

// ## Shipping

test "a claim ships today, and keeps that date unless it's corrected" {
  at_the_store(() => {
    accept_two()
    wait(48h)
    expect cores("ship 1") == "Claim 1 shipped on 2027-03-03: 2 cores, 160.00.\n"

    wait(24h)
    expect cores("ship 1") == "Claim 1 shipped on 2027-03-03: 2 cores, 160.00.\n"
    for date in ["2027-03-01", "2027-03-04"] {
      expect cores("ship 1 --on {date}") == "Claim 1 shipped on {date}: 2 cores, 160.00.\n"
      expect cores("status").ends_with("2 of 2 accepted, for 160.00  {date}\n")
    }
  })
}

test "a claim can't ship before it was filed, or after today at the store" {
  at_the_store(() => {
    accept_two()
    if each(false, true) { _ = cores("ship 1") }
    too_early = "that claim can't have shipped before it was filed, on 2027-03-01"
    expect_refused("ship 1 --on 2027-02-28", too_early)
    expect_refused("ship 1 --on 2027-03-02", "2027-03-02 is after today")
    expect_refused("TZ=HST10 ship 1 --on 2027-03-01", "2027-03-01 is after today")
    for number in [-1, 0, 2] { expect_refused("ship {number}", "there's no such claim") }
    expect run_command("ship 1 --on 2027-02-30").exit_code == 2
  })
}

test "shipping changes no price, even after the deposits have expired" {
  at_the_store(() => {
    accept_two()
    slip = cores("slip 1")
    wait(24h * 100)
    expect cores("ship 1") == "Claim 1 shipped on 2027-06-09: 2 cores, 160.00.\n"
    expect cores("slip 1") == slip
  })
}

test "the claims in an older ledger start unshipped" {
  without_settings(() => {
    write_file("data/ledger.json", ledger_before_shipping)
    expect cores("ship 1 --on 2026-11-03") == "Claim 1 shipped on 2026-11-03: 2 cores, 120.00.\n"
    expect_refused("pull t1 lost", "T1 has shipped in claim 1")
    expect cores("write-off 1 t1 30") == "Wrote off 30.00 of 80.00 for T1 in claim 1.\n"
    expect_refused(
      "write-off 1 T2 40.01",
      "a write-off has to be from 0.00 to the 40.00 that was claimed",
    )
    expect cores("ship 1") == "Claim 1 shipped on 2026-11-03: 2 cores, 120.00.\n"
    expect_refused(
      "ship 3 --on 2026-11-08",
      "that claim can't have shipped before it was filed, on 2026-11-09",
    )
    expect_refused("write-off 3 T3 10.00", "claim 3 hasn't shipped")
    expect cores("status") == """
      Cores on the shelf: none

      Open deposits: 1
      Supplier  Reference  Part   Deposit  Return by   Note
      first     D3         ALT-1    80.00  2026-12-03  expired

      Claims: 3
      Claim  Supplier  Date        Outcome                      Shipped
          1  first     2026-11-02  2 of 2 accepted, for 120.00  2026-11-03
          2  first     2026-11-09  0 of 1 accepted, for 0.00
          3  first     2026-11-09  1 of 1 accepted, for 80.00   not yet

      """
  })
}
