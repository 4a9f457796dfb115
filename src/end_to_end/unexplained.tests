// Filing when a supplier rejects a line for no known reason.
import server/scenarios { Peers, run_command, set_peer, wait }
import ../claims
import ../fake_suppliers { Suppliers }
import ../main { at_the_store, buy, buy_alternators, cores, lose_replies_from }

with scenarios
with Peers = Suppliers {}

test "a core that's rejected against a disputed invoice gets the next deposit in the same run" {
  at_the_store(() => {
    buy_alternators(2)
    _ = cores("scan T1 ALT-1")
    Peers.reject("first D1", "invoice_disputed")
    expect cores("file") == """
      Claim 1 to the first supplier: 0 of 1 accepted, for 0.00.
        T1 against D1: no known reason (invoice_disputed)
      Claim 2 to the first supplier: 1 of 1 accepted, for 80.00.
      Nothing more can be claimed. Cores on the shelf: 0.

      """
    expect Peers.accepted == ["first T1 D2 8000"]
  })
}

test "a deposit stays open to other cores after a rejection with no reason" {
  at_the_store(() => {
    buy_alternators(1)
    for tag in ["T1", "T2"] { _ = cores("scan {tag} ALT-1") }
    Peers.reject("first T1", "")
    expect cores("file") == """
      Claim 1 to the first supplier: 0 of 1 accepted, for 0.00.
        T1 against D1: no known reason
      Claim 2 to the first supplier: 1 of 1 accepted, for 80.00.
      Nothing more can be claimed. Cores on the shelf: 1.

      """
    expect Peers.accepted == ["first T2 D1 8000"]
    expect cores("status").contains("T1   ALT-1  sound\n")
  })
}

// Returns what filing prints as T1 is rejected against D1 to D5, in the first five claims.
fn five_rejections() -> Text {
  var text = ""
  for n in 1..=5 {
    text.add("Claim {n} to the first supplier: 0 of 1 accepted, for 0.00.\n")
    text.add("  T1 against D{n}: no known reason (on_hold)\n")
  }

  text
}

test "an account on hold gets five claims for a core in a day, and the next day starts afresh" {
  at_the_store(() => {
    buy_alternators(7)
    _ = cores("scan T1 ALT-1")
    Peers.reject("first T1", "on_hold")
    nothing_more = "Nothing more can be claimed. Cores on the shelf: 1.\n"
    expect cores("file") == five_rejections() + nothing_more
    expect cores("file") == nothing_more

    wait(24h)
    Peers.stop_rejecting()
    expect cores("file").starts_with("Claim 6 to the first supplier: 1 of 1 accepted, for 80.00.\n")
    expect Peers.accepted == ["first T1 D1 8000"]
  })
}

test "the limit of five holds over several runs, even if a deposit is corrected between them" {
  at_the_store(() => {
    _ = cores("scan T1 ALT-1")
    Peers.reject("first T1", "on_hold")
    for n in 1..=5 {
      buy_alternators(n)
      expect cores("file").count("Claim ") == 1
    }

    _ = buy(["first,D1,ALT-1,85,2027-03-31", "first,D6,ALT-1,80,2027-03-31"])
    expect cores("file") == "Nothing more can be claimed. Cores on the shelf: 1.\n"
  })
}

test "a rejection counts for the day of its claim, and not the day that it's heard of" {
  at_the_store(() => {
    buy_alternators(2)
    _ = cores("scan T1 ALT-1")
    Peers.reject("first T1", "on_hold")
    lose_replies_from("first")
    expect run_command("file").exit_code == 3

    wait(24h)
    set_peer("first", :ok)
    Peers.stop_rejecting()
    expect cores("file").contains("T1 against D1: no known reason")
    expect Peers.accepted == ["first T1 D1 8000"]
  })
}

test "five rejections aren't a refusal" {
  at_the_store(() => {
    buy_alternators(7)
    _ = buy(["second,E1,ALT-1,80,2027-03-31"])
    _ = cores("scan T1 ALT-1")
    Peers.reject("first T1", "on_hold")
    expect cores("file") == five_rejections() + """
      Asked the first supplier about 1 unmatched core: 0 refused.
        T1 wasn't refused: take up its rejection with the first supplier
      Nothing more can be claimed. Cores on the shelf: 1.

      """
  })
}

test "filing shows a reason that it doesn't know, and says to take it up with the supplier" {
  at_the_store(() => {
    _ = buy(["first,D1,ALT-1,80,2027-03-31", "second,E1,ALT-1,80,2027-03-31"])
    _ = cores("scan T1 ALT-1")
    (given, shown) = each(("account_on_hold", "account_on_hold"), ("on\nhold", "on?hold"))
    Peers.reject("first T1", given)
    expect cores("file") == """
      Claim 1 to the first supplier: 0 of 1 accepted, for 0.00.
        T1 against D1: no known reason ({shown})
      Asked the first supplier about 1 unmatched core: 0 refused.
        T1 wasn't refused: take up its rejection with the first supplier
      Nothing more can be claimed. Cores on the shelf: 1.

      """
  })
}

// Returns what filing prints after "T1 against D1: ", once it hears of this rejection.
fn reason_shown(given: Str, is_late: Bool) -> Text {
  buy_alternators(1)
  _ = cores("scan T1 ALT-1")
  Peers.reject("first T1", given)
  if is_late {
    lose_replies_from("first")
    expect run_command("file").exit_code == 3
    set_peer("first", :ok)
  }

  lines = cores("file").lines().map(line => copy line)
  expect lines.size == 3
  lines[1].trim_prefix("  T1 against D1: ")
}

test "a reason that's spelled like the program's own name for an unknown one is shown too" {
  at_the_store(() => {
    given = each("other", "unexplained")
    expect reason_shown(given, is_late: false) == "no known reason ({given})"
  })
}

type Padding = Int where 1 <= it <= 62

test "any unknown reason is shown on its own line, as up to 60 printable characters" (
  padding: Padding,
  words: Text,
  is_late: Bool,
) {
  at_the_store(() => {
    given = "x".repeat(padding) + words
    var expected = ""
    for character in given.chars {
      if expected.size < 60 {
        expected.add(if 32 <= Int(character) <= 126 { "{character}" } else { "?" })
      }
    }

    expect reason_shown(given, is_late) == "no known reason ({expected})"
  })
}

// What comes between a core's rejection and the filing that asks about it.
type Since = nothing | scanned_anew | next_day

test "the advice is to take up a rejection just if that core had an unexplained one that day" {
  var pasts = List<(claims.Reason?, Since)>()
  for since in Since.all {
    pasts.push((none, since))
    for reason in claims.Reason.all { pasts.push((reason, since)) }
  }

  at_the_store(() => {
    _ = buy([])
    for is_today in [false, true] {
      wait(24h)
      for n, (reason, since) in pasts {
        if is_today == (since is :next_day) { continue }
        _ = cores("scan T{n} P{n}")
        if reason is some(given) {
          _ = buy(["first,D{n},P{n},80,2027-02-01"])
          Peers.reject("first D{n}", given.name)
        }

        for command in ["file", "prune"] { _ = cores(command) }
        if since is :scanned_anew {
          for command in ["discard T{n}", "scan T{n} P{n}"] { _ = cores(command) }
        }
      }
    }

    for n in 0..pasts.size { _ = buy(["second,E{n},P{n},45,2027-03-31"]) }
    page = cores("file")
    for n, (reason, since) in pasts {
      is_asked = reason != :core_refused or since is :scanned_anew
      advice: Str = if reason == :unexplained and since is :nothing {
        "take up its rejection with"
      } else {
        "look for its purchase from"
      }

      expect page.contains("  T{n} wasn't refused: {advice} the first supplier\n") == is_asked
    }
  })
}
