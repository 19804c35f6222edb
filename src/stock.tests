fn assigned(right: Right, contracts: Count, contract_size: Count = 100) -> Assignment {
  expiry = time.Date { year: 2027, month: 1, day: 15 }
  Assignment {
    series: Series { symbol: "XYZ", expiry, right, strike: 50 },
    contracts,
    contract_size,
  }
}

test "a call delivers shares and a put receives them" {
  expect move(500, [assigned(:call, 2), assigned(:put, 1), assigned(:call, 1, 150)])
    == Movement { prior: 500, delivered: 350, received: 100, resulting: 250 }
}

test "only a fall from zero or more to below zero is flagged" {
  call = assigned(:call, 1)
  expect move(0, [call]).is_newly_uncovered()
  expect move(99.5, [call]).is_newly_uncovered()
  expect not move(100, [call]).is_newly_uncovered()
  expect not move(-1, [call]).is_newly_uncovered()
  expect not move(-200, [assigned(:put, 1)]).is_newly_uncovered()
}

test "a put on the same day covers a call, in either order" {
  expect not move(0, [assigned(:call, 1), assigned(:put, 1)]).is_newly_uncovered()
  expect not move(0, [assigned(:put, 1), assigned(:call, 1)]).is_newly_uncovered()
}

test "a number that doesn't fit is refused" {
  huge = assigned(:call, 90_000_000_000)
  expect move(0, [assigned(:put, Int.max_value())]) fails TooManyShares {}
  expect move(0, [huge, huge]) fails TooManyShares {}
  expect move(-9_000_000_000_000, [huge]) fails TooManyShares {}
}

test "a code has one spelling" {
  expect read_code(" brk.b ") == "BRK.B"
  expect read_code(each("", "  ", "A\tB", "A\nB", "É")) is none
}

test "a code has no spaces around it, which a log would lose" {
  expect Code.of(each(" A", "A ")) is none
}
