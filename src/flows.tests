import ./samples { errors, messages }

test "a change over several periods isn't summed" {
  expect messages("x = sum(bank - bank[-3], quarter)\nopening bank from 2026") == [
    "summed-balance: 'sum(bank - bank[-3], quarter)' adds up changes that overlap, "
      + "so it sums the balance 'bank' across time",
  ]

  expect errors("x = x[-1] + bank - bank[-12]\nopening x\nopening bank from 2026")
    == "summed-balance"
}
