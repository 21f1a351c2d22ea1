timeline 2027-01 to 2027-12
input revenue: monthly flow
input hiring_cost: quarterly flow

profit = revenue - hiring_cost
cash = cash[-1] + revenue
year_cash = sum(cash, year)
mean_cash = (cash + cash[-1]) / 2
bonus = net * 10%
net = revenue - bonus
growth = revenue / revenue[-3] - 1
