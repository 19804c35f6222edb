import ./inputs { Holding }

fn call_on(symbol: Code, contracts: stock.Count = 1) -> Assignment {
  expiry = time.Date { year: 2027, month: 1, day: 15 }
  series = stock.Series { symbol, expiry, right: :call, strike: 50 }
  Assignment { series, contracts, contract_size: 100 }
}

fn holds(symbol: Code, shares: Shares, email: Str = "ann@x.test") -> Position {
  Position { email, holding: Holding { symbol, shares } }
}

fn notice_of(assignments: [Assignment], positions: [Position]) -> Notice {
  prepare(time.Date { year: 2027, month: 1, day: 6 }, "A1", assignments, positions)
}

test "each assigned stock starts from its own position, or from zero" {
  notice = notice_of(
    [call_on("ABC"), call_on("XYZ"), call_on("ABC", 2)],
    [holds("OTHER", 9), holds("ABC", 1000)],
  )
  expect notice.stocks.map(listed => (listed.symbol, listed.movement.resulting))
    == [("ABC", 700), ("XYZ", -100)]
}

test "an address may be given once, or repeated in another case" {
  positions = [holds("A", 1, ""), holds("B", 1, "Ann@x.test"), holds("C", 1, "ann@X.test")]
  expect notice_of([call_on("A")], positions).address.as_str() == "Ann@x.test"
}

test "a notice isn't sent to a guessed address" {
  calls = [call_on("A")]
  expect notice_of(calls, []) fails :no_positions
  expect notice_of(calls, [holds("A", 1, "")]) fails :no_email
  expect notice_of(calls, [holds("A", 1), holds("B", 1, "bo@x.test")]) fails :several_emails
  email = each("ann", "a@x.test, b@x.test", "a@x.test\r\nBcc: b@x.test")
  expect notice_of(calls, [holds("A", 1, email)]) fails :invalid_email
}

test "a repeated position only matters in an assigned stock" {
  positions = [holds("A", 1), holds("A", 1), holds("B", 1)]
  expect notice_of([call_on("A")], positions) fails :repeated_position
  expect notice_of([call_on("B")], positions).stocks.size == 1
}

test "only what isn't a letter or a digit is ignored in telling that symbols look alike" {
  alike: Code = each("BRK.B", "BRK B", "BRK/B", "B-R_K..B", "$BRKB*")
  expect notice_of([call_on("BRKB")], [holds(alike, 0)]) fails :look_alike("BRKB", alike)
  expect notice_of([call_on(alike)], [holds("BRKB", 1)]) fails :look_alike(alike, "BRKB")

  unlike: Code = each("BRK.A", "BRK", "BRKB1", "BRKBB", "BRB.K")
  expect notice_of([call_on("BRKB")], [holds(unlike, 100)]).stocks[0].movement.prior == 0
}

test "a look-alike is reported after the address, and before any other problem" {
  calls = [call_on("A", each(1, Int.max_value())), call_on("BC")]
  expect notice_of(calls, [holds("B.C", 1, "")]) fails :no_email
  expect notice_of(calls, [holds("B.C", 1, "ann")]) fails :invalid_email
  expect notice_of(calls, [holds("B.C", 1), holds("A", 1, "bo@x.test")]) fails :several_emails
  expect notice_of(calls, [holds("A", 1), holds("A", 1), holds("B.C", 1)]) fails :look_alike(
    "BC",
    "B.C",
  )
}

expect notice_of([call_on("A", Int.max_value())], [holds("A", 1)]) fails :too_many_shares
