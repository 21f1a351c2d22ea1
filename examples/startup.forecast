# A subscription business, over two years.
timeline 2027-01 to 2028-12

input signups: monthly flow
input churn: monthly rate
input price: monthly rate     # per customer, per month
input hires: quarterly flow
input salary: monthly rate    # per head, per month
rent: monthly flow = 4_000

opening customers = 120
customers = customers[-1] * (1 - churn) + signups
revenue = average(customers[-1..0]) * price

opening headcount = 4
headcount = headcount[-1] + spread(hires, month)
costs = headcount * salary + rent

opening cash = 750_000
cash = cash[-1] + revenue - costs
runway from 2027-03 = cash / average(costs[-2..0])

# For the board.
board_revenue = sum(revenue, quarter)
board_margin = sum(revenue - costs, quarter) / board_revenue
board_cash = last(cash, quarter)
growth from 2028-Q1 = board_revenue / board_revenue[-4] - 1
