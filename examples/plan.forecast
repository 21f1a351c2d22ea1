timeline 2027
input revenue: monthly flow
input hiring_cost: quarterly flow

opening cash = 500_000
cash = cash[-1] + revenue - spread(hiring_cost, month)
growth = revenue / revenue[-1] - 1
quarter_cash = sum(cash, quarter)
