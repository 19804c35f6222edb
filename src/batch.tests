// A1 is the one account that was assigned.
fn batch_with(position_rows: Str) -> Batch {
  assignments = "trade_date,account,symbol,expiry,type,strike,contracts,contract_size\n"
    + "2027-01-06,A1,XYZ,2027-01-15,call,50,1,100\n"
  Batch {
    day: inputs.read_assignments(assignments) else panic("it has a row"),
    positions: inputs.read_positions("account,email,symbol,shares\n{position_rows}"),
  }
}

test "an account's text is its notice's body, whatever is wrong with its address" {
  body = wording.body(batch_with("A1,ann@x.test,XYZ,40\n").notice_for("A1"))
  rows = each(
    "A1,ann@x.test,XYZ,40\n",
    "A1,,XYZ,40\n",
    "A1,ann,XYZ,40\n",
    "A1,ann@x.test,XYZ,40\nA1,bo@x.test,,\n",
  )
  expect batch_with(rows).text_for("A1") == body
}

test "any other fault prevents a text, even behind a bad address" {
  expect batch_with("B2,,XYZ,40\n").text_for("A1") fails :no_positions
  expect batch_with("A1,,X.YZ,40\n").text_for("A1") fails :look_alike("XYZ", "X.YZ")
  expect batch_with("A1,,XYZ,40\nA1,,XYZ,40\n").text_for("A1") fails :repeated_position
  expect batch_with("A1,,XYZ,-9223372036854\n").text_for("A1") fails :too_many_shares
}

test "an account that isn't assigned has one line, whatever its positions" {
  expect batch_with(each("", "G7,,XYZ,1\nG7,,XYZ,1\n")).text_for("G7")
    == "Account G7 has no assignments on trading day 2027-01-06.\n"
}
