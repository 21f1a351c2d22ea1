SERIES         KIND              FREQUENCY  DEFINED
signups        flow              monthly    2027-01 to 2028-12
churn          ratio (rate)      monthly    2027-01 to 2028-12
price          ratio (rate)      monthly    2027-01 to 2028-12
hires          flow              quarterly  2027-Q1 to 2028-Q4
salary         ratio (rate)      monthly    2027-01 to 2028-12
rent           flow              monthly    2027-01 to 2028-12
customers      balance           monthly    2027-01 to 2028-12
revenue        flow              monthly    2027-01 to 2028-12
headcount      balance           monthly    2027-01 to 2028-12
costs          flow              monthly    2027-01 to 2028-12
cash           balance           monthly    2027-01 to 2028-12
runway         ratio (duration)  monthly    2027-03 to 2028-12
board_revenue  flow              quarterly  2027-Q1 to 2028-Q4
board_margin   ratio             quarterly  2027-Q1 to 2028-Q4
board_cash     balance           quarterly  2027-Q1 to 2028-Q4
growth         ratio             quarterly  2028-Q1 to 2028-Q4

0 errors, 0 warnings
