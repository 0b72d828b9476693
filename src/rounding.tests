import ./papers { max_amount, max_step }

test "a weight goes to the nearest multiple, and up from exactly halfway" {
  expect rounded(each(1500, 1999, 2000, 2001, 2499), 0, 9000, 1000) == 2000
  expect rounded(2500, 0, 9000, 1000) == 3000
  expect rounded(each(8..=12), 0, 99, 5) == 10
}

test "only a weight of 0 rounds to 0" {
  expect rounded(0, 0, 9000, 1000) == 0
  expect rounded(each(1, 499), 0, 9000, 1000) == 1000
  expect rounded(300, 0, 999, 1000) == 300
}

test "a weight is never rounded out of its range" {
  expect rounded(2100, 2000, 3000, 1000) == 2000
  expect rounded(2100, 2001, 3000, 1000) == 3000
  expect rounded(2900, 2000, 3000, 1000) == 3000
  expect rounded(2900, 2000, 2999, 1000) == 2000
  expect rounded(2900, 2001, 2999, 1000) == 2900
}

test "a weight is never rounded past the most that a call takes" {
  expect rounded(max_amount, 0, max_amount, 6) == max_amount - 4
  expect rounded(max_amount - 1, 0, max_amount, max_step) == max_amount
}
