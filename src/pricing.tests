import ./samples { day, deposit }

test "a deposit is worth its full amount through its last day, and half after it" {
  due = deposit("D1", days_left: 0)
  expect claim_value(:sound, due, day(0)) == 80
  expect claim_value(:sound, due, day(1)) == 40
}

test "damage halves the value, whether or not the deposit has expired" {
  due = deposit("D1", days_left: 0)
  expect claim_value(:damaged, due, day(0)) == 40
  expect claim_value(:damaged, due, day(1)) == 20
}

test "a reduced value is rounded down" {
  expect claim_value(:damaged, deposit("D1", amount: 45.55), day(0)) == 22.77
  expect claim_value(:damaged, deposit("D1", amount: 0.01), day(0)) == 0
}
