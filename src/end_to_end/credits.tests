// Comparing the credits received with those expected, and writing some off.
import server/scenarios { Peers, check_concurrent, run_command, set_peer, wait }
import ../fake_suppliers { Suppliers }
import ../main {
  accept_two, at_the_store, cores, expect_refused, file_one, stock_for_both_suppliers,
}

with scenarios
with Peers = Suppliers {}

// ## Credits

test "each supplier's credits are compared, even if the other is down" {
  at_the_store(() => {
    stock_for_both_suppliers()
    _ = cores("file")
    first = "The first supplier: 40.00 expected, 40.00 received.\nDifferences: none\n\n"
    second = """
      The second supplier: 90.00 expected, 88.00 received.
      Differences: 2
      Claim  Tag  Expected  Received  Difference  Note
          3  T1      60.00     59.00       -1.00  short
          3  T3      30.00     29.00       -1.00  short


      """
    expect cores("credits") == first + second

    set_peer("first", :status(500))
    ran = run_command("credits")
    expect ran.exit_code == 3 and ran.stdout == second
    expect ran.stderr.contains("no answer from the first supplier")
  })
}

test "an unpaid core is not shipped, then due for 30 days, and then overdue" {
  at_the_store(() => {
    Peers.hold_payments()
    accept_two()
    expect cores("credits").count("-80.00  not shipped\n") == 2

    _ = cores("ship 1")
    wait(24h * 30)
    expect cores("credits").count("-80.00  due by 2027-03-31\n") == 2

    wait(24h)
    expect cores("credits").count("-80.00  overdue\n") == 2
    expect cores("TZ=HST10 credits").count("-80.00  due by 2027-03-31\n") == 2
  })
}

test "each claim is due by its own shipping date" {
  at_the_store(() => {
    Peers.hold_payments()
    for tag in ["T1", "T2", "T3"] { file_one(tag, :accepted) }
    wait(24h * 31)
    for shipment in ["1 --on 2027-03-02", "3 --on 2027-03-01"] { _ = cores("ship {shipment}") }
    expect cores("credits").contains("""
          1  T1      80.00      0.00      -80.00  due by 2027-04-01
          2  T2      80.00      0.00      -80.00  not shipped
          3  T3      80.00      0.00      -80.00  overdue

      """)
  })
}

// ## Writing off

test "a write-off clears a short payment, and a later payment still shows" {
  at_the_store(() => {
    Peers.hold_payments()
    accept_two()
    _ = cores("ship 1")
    Peers.pay(1, "T1", 5000)
    Peers.pay(1, "T2", 8000)
    (slip, status) = (cores("slip 1"), cores("status"))

    expect cores("write-off 1 T1 30") == "Wrote off 30.00 of 80.00 for T1 in claim 1.\n"
    expect cores("slip 1") == slip and cores("status") == status
    expect cores("credits") == """
      The first supplier: 130.00 expected, 130.00 received, 30.00 written off.
      Differences: none

      The second supplier: 0.00 expected, 0.00 received.
      Differences: none


      """

    Peers.pay(1, "T1", 3000)
    expect cores("credits").contains("    1  T1      50.00     80.00       30.00  over\n")

    expect cores("write-off 1 T1 0") == "Wrote off 0.00 of 80.00 for T1 in claim 1.\n"
    expect cores("credits")
      .starts_with("The first supplier: 160.00 expected, 160.00 received.\nDifferences: none\n")
  })
}

test "a write-off is only for a core on that claim's slip, and no more than was claimed" {
  at_the_store(() => {
    accept_two()
    _ = cores("pull T1 damaged")
    _ = cores("file")
    expect_refused("write-off 2 T1 0", "claim 2 hasn't shipped")

    for number in 1..=2 { _ = cores("ship {number}") }
    expect_refused("write-off 1 T1 10", "T1 isn't on the slip of claim 1")
    expect_refused("write-off 2 T2 10", "T2 isn't on the slip of claim 2")
    for number in [-1, 0, 3] {
      expect_refused("write-off {number} T1 10", "there's no such claim")
    }

    for amount in ["-0.01", "40.01", "9999999999"] {
      expect_refused(
        "write-off 2 T1 {amount}",
        "a write-off has to be from 0.00 to the 40.00 that was claimed",
      )
    }

    for amount in ["all", "1.005"] { expect run_command("write-off 2 T1 {amount}").exit_code == 2 }
    expect cores("write-off 2 T1 40") == "Wrote off 40.00 of 40.00 for T1 in claim 2.\n"
  })
}

test "two people can ship and write off at once" {
  at_the_store(() => {
    accept_two()
    check_concurrent("write-off 1 T1 30", "ship 1", reads: ["status", "credits"])
  })
}
