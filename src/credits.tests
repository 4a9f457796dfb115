import ./samples { after_answer, code, day, decision, with_one_claim }

// The first supplier has accepted T1 to T4 for 80.00 each in the claim "k1", and rejected T5.
fn with_four_accepted() -> Ledger {
  answer = decision([:accepted, :accepted, :accepted, :accepted, :rejected(:wrong_part)])
  after_answer(["D1", "D2", "D3", "D4", "D5"], answer)
}

fn memo(tag: Str, amount: Money, claim_key: Str = "k1") -> Credit {
  Credit { claim_key, tag, amount }
}

test "each kind of difference is shown, even when the totals agree" {
  received = [memo("T1", 80), memo("T2", 60), memo("T3", 90), memo("T5", 80), memo("T4", 10, "k9")]
  expect comparison(with_four_accepted(), :first, received, day(0)) == """
    The first supplier: 320.00 expected, 320.00 received.
    Differences: 5
    Claim  Tag  Expected  Received  Difference  Note
        1  T2      80.00     60.00      -20.00  short
        1  T3      80.00     90.00       10.00  over
        1  T4      80.00      0.00      -80.00  not shipped
        1  T5       0.00     80.00       80.00  not expected
       k9  T4       0.00     10.00       10.00  not expected

    """
}

test "part payments and reversals are added up" {
  received = [memo("T1", 50), memo("T2", 80), memo("T1", 30), memo("T3", 80), memo("T4", 80)]
  expect comparison(with_four_accepted(), :first, received, day(0)).ends_with("Differences: none\n")
  expect comparison(with_four_accepted(), :first, received[..] + [memo("T2", -80)], day(0))
    .ends_with("not shipped\n")
  expect comparison(with_four_accepted(), :first, received[..] + [memo("T2", -90)], day(0))
    .ends_with("1  T2      80.00    -10.00      -90.00  short\n")
}

test "one supplier's credit doesn't pay for the other's claim" {
  expect comparison(with_four_accepted(), :second, [memo("T1", 80)], day(0))
    .ends_with("k1  T1       0.00     80.00       80.00  not expected\n")
}

test "a difference of one cent is shown" {
  received = [
    memo("T1", 79.99),
    memo("T2", 80.01),
    memo("T3", 80),
    memo("T4", 80),
    memo("T5", 0.01),
  ]
  expect comparison(with_four_accepted(), :first, received, day(0)) == """
    The first supplier: 320.00 expected, 320.01 received.
    Differences: 3
    Claim  Tag  Expected  Received  Difference  Note
        1  T1      80.00     79.99       -0.01  short
        1  T2      80.00     80.01        0.01  over
        1  T5       0.00      0.01        0.01  not expected

    """
}

test "nothing is expected of a claim that's unanswered or withdrawn" {
  var books = with_one_claim(["D1"])
  if each(false, true) { books.settle(1, :withdrawn) }

  expect comparison(books, :first, [], day(0))
    == "The first supplier: 0.00 expected, 0.00 received.\nDifferences: none\n"
  expect comparison(books, :first, [memo("T1", 80)], day(0))
    .ends_with("1  T1       0.00     80.00       80.00  not expected\n")
}

test "only a core with no credit is marked as due or overdue" {
  var books = with_four_accepted()
  _ = books.ship(1, day(2), day(5))
  (today, unpaid) = each((5, "due by 2027-04-02"), (32, "due by 2027-04-02"), (33, "overdue"))
  received = [memo("T1", 60), memo("T2", 90), memo("T3", 80), memo("T3", -80), memo("T5", 80)]
  expect comparison(books, :first, received, day(today)) == """
    The first supplier: 320.00 expected, 230.00 received.
    Differences: 5
    Claim  Tag  Expected  Received  Difference  Note
        1  T1      80.00     60.00      -20.00  short
        1  T2      80.00     90.00       10.00  over
        1  T3      80.00      0.00      -80.00  {unpaid}
        1  T4      80.00      0.00      -80.00  {unpaid}
        1  T5       0.00     80.00       80.00  not expected

    """
}

test "nothing is expected for a pulled core, even before its supplier confirms" {
  var books = with_four_accepted()
  at = books.pull("T4", :lost).at
  if each(false, true) { _ = books.confirm_pull(at) }

  received = [memo("T1", 80), memo("T2", 80), memo("T3", 80)]
  expect comparison(books, :first, received, day(0))
    == "The first supplier: 240.00 expected, 240.00 received.\nDifferences: none\n"
  expect comparison(books, :first, received[..] + [memo("T4", 80)], day(0))
    .ends_with("1  T4       0.00     80.00       80.00  not expected\n")
}

test "a write-off replaces the last, and doesn't hide money that's paid or taken back" {
  var books = with_four_accepted()
  _ = books.ship(1, none, day(0))
  _ = books.write_off(1, "T1", 70)
  for tag in ["T1", "T2"] { _ = books.write_off(1, code(tag), 30) }
  for tag in ["T3", "T4"] { _ = books.write_off(1, code(tag), 80) }

  received = [memo("T1", 50), memo("T1", -0.01), memo("T3", 5)]
  expect comparison(books, :first, received, day(31)) == """
    The first supplier: 100.00 expected, 54.99 received, 220.00 written off.
    Differences: 3
    Claim  Tag  Expected  Received  Difference  Note
        1  T1      50.00     49.99       -0.01  short
        1  T2      50.00      0.00      -50.00  overdue
        1  T3       0.00      5.00        5.00  not expected

    """
}
