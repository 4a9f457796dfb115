// Importing purchases and interchange tables, and pruning deposits.
import server/scenarios {
  Peers, check_all_or_nothing, check_concurrent, run_command, set_peer, wait, write_file,
}
import ../fake_suppliers { Suppliers }
import ../main {
  accept_one_of_two, accept_two, at_the_store, buy, buy_alternators, cores, expect_refused,
  expect_t2_alone_on_slip, import_table, ledger_before_shipping, lose_replies_from, pull_unanswered,
  run_at_once, without_settings, write_purchases,
}
import ../parts { Supplier }

with scenarios
with Peers = Suppliers {}

// ## Purchases

test "importing purchases again adds and corrects deposits, and doubles none" {
  at_the_store(() => {
    _ = buy(["first,D1,ALT,80,2027-03-31", "second,D2,STR,45,2027-03-02"])
    expect buy([
      "first,D1,ALT,80,2027-03-31", "second,D2,STR,54,2027-03-02", "first,D3,ALT,9.5,2027-02-28",
    ]) == "Deposits: 2 new or corrected, 1 unchanged.\n"
    expect cores("status").contains("""
      Open deposits: 3
      Supplier  Reference  Part  Deposit  Return by   Note
      first     D3         ALT      9.50  2027-02-28  expired
      second    D2         STR     54.00  2027-03-02  1 day left
      first     D1         ALT     80.00  2027-03-31  30 days left
      """)
  })
}

test "a file imports nothing if it has a bad row, or changes a deposit that's claimed" {
  at_the_store(() => {
    _ = buy(["first,D1,ALT,80,2027-03-31"])
    _ = cores("scan T1 ALT")
    _ = cores("file")

    (row, message) = each(
      ("first,D1,ALT,90,2027-03-31", "the deposit D1 is in a live claim, so it can't change"),
      ("first,D2,ALT,90,2027-03-31", "nothing was imported: line 3: D2 is listed twice"),
    )
    write_purchases(["first,D2,ALT,70,2027-03-31", row])
    expect_refused("purchases purchases.csv", message)
  })
}

test "a deposit expires by the store's own calendar" {
  at_the_store(() => {
    _ = buy(["first,D1,ALT,80,2027-02-28"])
    expect cores("status").contains("expired")
    expect cores("TZ=HST10 status").contains("0 days left")
  })
}

// ## Interchange tables

test "each supplier's interchange table is replaced by itself" {
  at_the_store(() => {
    expect import_table("second", ["G,A1", "G,A2"])
      == "The second supplier's table now has 2 part numbers.\n"
    expect import_table("first", ["G,B1"]) == "The first supplier's table now has 1 part number.\n"
    expect run_command("interchange third table.csv").exit_code == 2
  })
}

test "a core is matched by the latest table of the supplier that it goes to" {
  at_the_store(() => {
    for (supplier, substitute) in [("first", "OLD"), ("second", "FOR-2"), ("first", "FOR-1")] {
      _ = import_table(supplier, ["G,ALT", "G,{substitute}"])
    }

    _ = buy([
      "first,D1,OLD,80,2027-03-02", "first,D2,FOR-2,80,2027-03-02", "first,D3,FOR-1,80,2027-03-09",
      "second,D4,FOR-1,80,2027-03-02", "second,D5,FOR-2,80,2027-03-09",
    ])
    for tag in ["T1", "T2"] { _ = cores("scan {tag} ALT") }
    Peers.reject("first T2", "core_refused")
    _ = cores("file")
    expect Peers.accepted == ["first T1 D3 8000", "second T2 D5 8000"]
  })
}

test "a group's name may be in any case" {
  at_the_store(() => {
    expect import_table("first", ["Alt 90A,ALT-1", "alt 90A,ALT-1R", each("", "ALT 90a,alt-1")])
      == "The first supplier's table now has 2 part numbers.\n"

    buy_alternators(2)
    for command in ["scan T1 ALT-1R", "file"] { _ = cores(command) }
    expect Peers.accepted == ["first T1 D1 8000"]
  })
}

test "groups that an older version kept apart stay so until the table is imported again" {
  at_the_store(() => {
    write_file(
      "data/ledger.json",
      `{"interchanges":[["first",{"group_of":{"ALT-1":"Alt 90A","ALT-1R":"alt 90A"}}]]}`,
    )
    buy_alternators(1)
    _ = cores("scan T1 ALT-1R")
    expect cores("file") == "Nothing more can be claimed. Cores on the shelf: 1.\n"

    _ = import_table("first", ["Alt 90A,ALT-1", "alt 90A,ALT-1R"])
    _ = cores("file")
    expect Peers.accepted == ["first T1 D1 8000"]
  })
}

// ## Pruning

const none_pruned: Str = "Pruned 0 deposits, worth 0.00.\n"
const one_pruned: Str = "Pruned 1 deposit, worth 80.00.\n"

test "expired deposits are pruned at both suppliers, and an import brings one back" {
  without_settings(() => {
    write_file("data/ledger.json", ledger_before_shipping)
    _ = buy(["second,E1,STR-7,45.50,2026-10-15", "second,D1,STR-7,30.00,2026-12-20"])
    slip = cores("slip 1")

    expect_refused("prune --before 2099-01-01", "2099-01-01 is after today")
    expect cores("prune --before 2026-12-03") == "Pruned 1 deposit, worth 45.50.\n"
    expect cores("status") == """
      Cores on the shelf: none

      Open deposits: 2
      Supplier  Reference  Part   Deposit  Return by   Note
      first     D3         ALT-1    80.00  2026-12-03  expired
      second    D1         STR-7    30.00  2026-12-20  expired

      Claims: 3
      Claim  Supplier  Date        Outcome                      Shipped
          1  first     2026-11-02  2 of 2 accepted, for 120.00  not yet
          2  first     2026-11-09  0 of 1 accepted, for 0.00
          3  first     2026-11-09  1 of 1 accepted, for 80.00   not yet

      """

    expect buy([
      "second,E1,STR-7,45.50,2026-10-15", "first,D1,ALT-1,80.00,2026-12-01",
      "second,E9,STR-7,60.00,2099-06-30",
    ]) == "Deposits: 2 new or corrected, 1 unchanged.\n"
    expect cores("prune") == "Pruned 3 deposits, worth 155.50.\n"
    expect cores("prune") == none_pruned
    expect cores("slip 1") == slip and slip.ends_with("2 cores, 120.00 claimed\n")
  })
}

test "a deposit isn't pruned until its last day is over at the store" {
  at_the_store(() => {
    _ = buy(["first,D1,ALT,80,2027-02-28", "first,D2,ALT,70,2027-03-01"])
    expect_refused("prune --before 2027-03-02", "2027-03-02 is after today")
    expect_refused("TZ=HST10 prune --before 2027-03-01", "2027-03-01 is after today")
    expect cores("TZ=HST10 prune") == none_pruned
    expect cores(each("prune", "prune --before 2027-03-01")) == one_pruned
  })
}

test "a malformed date prunes nothing" {
  at_the_store(() => {
    _ = buy(["first,D1,ALT,80,2026-01-01"])
    for rest in ["--before 2027-02-30", "--before soon", "--before=", "--before", "2027-02-01"] {
      expect run_command("prune {rest}").exit_code == 2
    }

    expect cores("prune") == one_pruned
  })
}

test "pruned deposits can be worth more than the largest deposit" {
  at_the_store(() => {
    _ = buy(["first,D1,ALT,1000000,2027-02-01", "first,D2,ALT,0.01,2027-02-01"])
    expect cores("prune") == "Pruned 2 deposits, worth 1000000.01.\n"
  })
}

test "no core is matched to a pruned deposit, until it's imported again" {
  at_the_store(() => {
    _ = buy(["first,D1,ALT,80,2027-02-28"])
    _ = cores("scan T1 ALT")
    expect cores("prune") == one_pruned
    expect cores("file") == "Nothing more can be claimed. Cores on the shelf: 1.\n"

    expect cores("purchases purchases.csv") == "Deposits: 1 new or corrected, 0 unchanged.\n"
    _ = cores("file")
    expect Peers.accepted == ["first T1 D1 4000"]
  })
}

test "a deposit in an unanswered claim isn't pruned unless the answer frees it" {
  at_the_store(() => {
    _ = buy(["first,D1,ALT,80,2027-02-28"])
    _ = cores("scan T1 ALT")
    is_closed = each(false, true)
    if is_closed { Peers.reject("first D1", "deposit_closed") }
    lose_replies_from("first")
    expect run_command("file").exit_code == 3

    expect cores("prune") == none_pruned
    expect cores("purchases purchases.csv") == "Deposits: 0 new or corrected, 1 unchanged.\n"
    expect cores("status").contains("Open deposits: none")

    set_peer("first", :ok)
    _ = cores("file")
    expect cores("prune") == if is_closed { one_pruned } else { none_pruned }
  })
}

test "a pulled core's deposit isn't pruned until the pull is confirmed, however long that takes" {
  at_the_store(() => {
    accept_two()
    pull_unanswered("lost")
    wait(24h * 400)
    expect cores("prune") == none_pruned
    expect cores("status").contains("1 unconfirmed")

    set_peer("first", :ok)
    expect cores("file").starts_with("Pulled T1 from claim 1 as lost.\n")
    expect cores("prune") == one_pruned
    expect_t2_alone_on_slip()
  })
}

test "pruning changes no core, slip or credit, whether or not the claim has shipped" {
  at_the_store(() => {
    Peers.hold_payments()
    accept_one_of_two()
    if each(false, true) {
      for command in ["ship 1", "write-off 1 T1 {each(30, 80)}"] { _ = cores(command) }
    }

    wait(24h * 10)
    (slip, compared) = (cores("slip 1"), cores("credits"))
    expect cores("prune") == one_pruned
    expect cores("slip 1") == slip and cores("credits") == compared
    expect cores("status").contains("T2   STR-7  sound\n\nOpen deposits: none\n")
  })
}

test "a closed deposit is pruned by its date, and is still closed if it's imported again" {
  at_the_store(() => {
    _ = buy(["first,D1,ALT,80,2027-03-01"])
    _ = cores("scan T1 ALT")
    Peers.reject("first D1", "deposit_closed")
    _ = cores("file")
    expect cores("prune") == none_pruned

    wait(24h)
    status = cores("status")
    expect cores("prune") == one_pruned
    expect cores("purchases purchases.csv") == "Deposits: 1 new or corrected, 0 unchanged.\n"
    expect cores("status") == status and status.contains("closed by the supplier")
  })
}

test "a deposit is either claimed or pruned, when both are tried at once" {
  at_the_store(() => {
    _ = buy(["first,D1,ALT,80,2027-02-28"])
    _ = cores("scan T1 ALT")
    runs = run_at_once(["file", "prune"])
    expect runs.all(ran => ran.exit_code == 0)
    expect runs[1].stdout == if Peers.accepted.is_empty() { one_pruned } else { none_pruned }
    expect cores("status").contains("Open deposits: none")
  })
}

test "one person can prune while another prunes, or extends a deposit" {
  at_the_store(() => {
    _ = buy(["first,D1,ALT,80,2027-02-28"])
    write_purchases(["first,D1,ALT,80,2027-03-31"])
    check_concurrent("prune", each("prune", "purchases purchases.csv"), reads: ["status"])
  })
}

test "whatever fails, every expired deposit is pruned or none is" {
  at_the_store(() => {
    _ = buy(["first,D1,ALT,80,2027-02-28", "second,E1,ALT,80,2027-02-28"])
    check_all_or_nothing("prune", reads: ["status"])
  })
}
