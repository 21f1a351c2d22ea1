test "products and quotients have the kinds that a forecaster expects" {
  expect multiply([:balance, :ratio], []) == :balance  // a share of cash
  expect multiply([:balance, :rate], []) == :flow      // interest
  expect multiply([:flow, :ratio], []) == :flow        // units times price
  expect multiply([:flow, :rate], []) == :flow         // revenue times churn
  expect multiply([:flow, :duration], []) == :balance  // receivables
  expect multiply([:flow], [:flow]) == :ratio          // margin
  expect multiply([:flow], [:balance]) == :rate        // revenue per head
  expect multiply([:balance], [:flow]) == :duration    // runway
  expect multiply([], [:rate]) == :duration            // a customer's lifetime
  expect multiply([:flow, :flow], [:flow]) == :flow
}

test "two amounts don't multiply, and nothing is divided into an amount's inverse" {
  amount = each(Kind.balance, Kind.flow)
  expect multiply([amount, each(Kind.balance, Kind.flow)], []) is none
  expect multiply([:ratio], [amount]) is none
}

test "only like kinds add up, apart from a balance and a flow" {
  expect add(:flow, :flow) == :flow and add(:flow, :balance) == :balance
  expect add(each(Kind.balance, Kind.flow, Kind.rate, Kind.duration), :ratio) is none
}

test "each kind has its own conversions" {
  conversions: List<Reach> = [
    :rollup(:sum, :yearly),
    :rollup(:average, :yearly),
    :rollup(:last, :yearly),
    :rollup(:min, :yearly),
    :rollup(:max, :yearly),
    :split(:spread, :monthly),
    :split(:repeat, :monthly),
  ]

  allowed = Kind.all.map(kind => {
    conversions.map(reach => if allows(reach, kind) { "y" } else { "-" }).join("")
  })

  expect allowed == ["-yyyy-y", "y----y-", "--yyy-y", "-------", "-------"]
}
