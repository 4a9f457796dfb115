import ./claims { Verdict }
import ./parts
import ./pricing { Offer }
import ./samples { code, day, deposit, scan }

// The first supplier has accepted T1 to T4 for 80.00 each in the claim "k1", and rejected T5.
fn after_one_claim() -> Ledger {
  var books = Ledger(), offers = List<Offer>(), verdicts = Map<parts.Code, Verdict>()
  for n in 1..=5 {
    _ = books.scan(scan("T{n}"))
    _ = books.record_deposit(deposit("D{n}"))
    offers.push(Offer(books.cores[code("T{n}")], deposit("D{n}"), day(0)))
    verdicts[code("T{n}")] = if n < 5 { :accepted } else { :rejected(:wrong_part) }
  }

  _ = books.open_claim("k1", :first, day(0), offers)
  books.settle(1, :decided("R1", verdicts))
  books
}

fn memo(tag: Str, amount: Money, claim_key: Str = "k1") -> Credit {
  Credit { claim_key, tag, amount }
}

test "each kind of difference is shown, even when the totals agree" {
  received = [memo("T1", 80), memo("T2", 60), memo("T3", 90), memo("T5", 80), memo("T4", 10, "k9")]
  expect comparison(after_one_claim(), :first, received, day(0)) == """
    The first supplier: 320.00 expected, 320.00 received.
    Differences: 5
    Claim  Tag  Expected  Received  Difference  Note
        1  T2      80.00     60.00      -20.00  short
        1  T3      80.00     90.00       10.00  over
        1  T4      80.00      0.00      -80.00  not shipped
        1  T5       0.00     80.00       80.00  not expected
       k9  T4       0.00     10.00       10.00  not expected

    """
}

test "part payments and reversals are added up" {
  received = [memo("T1", 50), memo("T2", 80), memo("T1", 30), memo("T3", 80), memo("T4", 80)]
  expect comparison(after_one_claim(), :first, received, day(0)).ends_with("Differences: none\n")
  expect comparison(after_one_claim(), :first, received[..] + [memo("T2", -80)], day(0))
    .ends_with("not shipped\n")
  expect comparison(after_one_claim(), :first, received[..] + [memo("T2", -90)], day(0))
    .ends_with("1  T2      80.00    -10.00      -90.00  short\n")
}

test "one supplier's credit doesn't pay for the other's claim" {
  expect comparison(after_one_claim(), :second, [memo("T1", 80)], day(0))
    .ends_with("k1  T1       0.00     80.00       80.00  not expected\n")
}

test "a difference of one cent is shown" {
  received = [
    memo("T1", 79.99),
    memo("T2", 80.01),
    memo("T3", 80),
    memo("T4", 80),
    memo("T5", 0.01),
  ]
  expect comparison(after_one_claim(), :first, received, day(0)) == """
    The first supplier: 320.00 expected, 320.01 received.
    Differences: 3
    Claim  Tag  Expected  Received  Difference  Note
        1  T1      80.00     79.99       -0.01  short
        1  T2      80.00     80.01        0.01  over
        1  T5       0.00      0.01        0.01  not expected

    """
}

test "nothing is expected of a claim that's unanswered or withdrawn" {
  var books = Ledger()
  _ = books.scan(scan("T1"))
  _ = books.record_deposit(deposit("D1"))
  _ = books.open_claim("k1", :first, day(0), [Offer(books.cores["T1"], deposit("D1"), day(0))])
  if each(false, true) { books.settle(1, :withdrawn) }

  expect comparison(books, :first, [], day(0))
    == "The first supplier: 0.00 expected, 0.00 received.\nDifferences: none\n"
  expect comparison(books, :first, [memo("T1", 80)], day(0))
    .ends_with("1  T1       0.00     80.00       80.00  not expected\n")
}

test "only a core with no credit is marked as due or overdue" {
  var books = after_one_claim()
  _ = books.ship(1, day(2), day(5))
  (today, unpaid) = each((5, "due by 2027-04-02"), (32, "due by 2027-04-02"), (33, "overdue"))
  received = [memo("T1", 60), memo("T2", 90), memo("T3", 80), memo("T3", -80), memo("T5", 80)]
  expect comparison(books, :first, received, day(today)) == """
    The first supplier: 320.00 expected, 230.00 received.
    Differences: 5
    Claim  Tag  Expected  Received  Difference  Note
        1  T1      80.00     60.00      -20.00  short
        1  T2      80.00     90.00       10.00  over
        1  T3      80.00      0.00      -80.00  {unpaid}
        1  T4      80.00      0.00      -80.00  {unpaid}
        1  T5       0.00     80.00       80.00  not expected

    """
}

test "nothing is expected for a pulled core, even before its supplier confirms" {
  var books = after_one_claim()
  at = books.pull("T4", :lost).at
  if each(false, true) { _ = books.confirm_pull(at) }

  received = [memo("T1", 80), memo("T2", 80), memo("T3", 80)]
  expect comparison(books, :first, received, day(0))
    == "The first supplier: 240.00 expected, 240.00 received.\nDifferences: none\n"
  expect comparison(books, :first, received[..] + [memo("T4", 80)], day(0))
    .ends_with("1  T4       0.00     80.00       80.00  not expected\n")
}

test "a write-off replaces the last, and doesn't hide money that's paid or taken back" {
  var books = after_one_claim()
  _ = books.ship(1, none, day(0))
  _ = books.write_off(1, "T1", 70)
  for tag in ["T1", "T2"] { _ = books.write_off(1, code(tag), 30) }
  for tag in ["T3", "T4"] { _ = books.write_off(1, code(tag), 80) }

  received = [memo("T1", 50), memo("T1", -0.01), memo("T3", 5)]
  expect comparison(books, :first, received, day(31)) == """
    The first supplier: 100.00 expected, 54.99 received, 220.00 written off.
    Differences: 3
    Claim  Tag  Expected  Received  Difference  Note
        1  T1      50.00     49.99       -0.01  short
        1  T2      50.00      0.00      -50.00  overdue
        1  T3       0.00      5.00        5.00  not expected

    """
}
