#!/bin/sh
# Runs the built program, $PROGRAM, on models that are far larger than any real forecast.
set -eu

expect_line() {
  grep -Eq -- "$1" out || { echo "expected '$1', but the report ends: $(tail -n 3 out)"; exit 1; }
}

# One running balance that passes through 20,000 series, written last to first.
{
  printf 'timeline 2027 to 2036\ninput f: monthly flow\nopening s0\ns0 = s20000\ns1 = s0[-1] + f\n'
  awk 'BEGIN { for (i = 20000; i > 1; i--) print "s" i " = s" i - 1 " + f" }'
} > ring
"$PROGRAM" ring > out
expect_line '^s10000 +balance +monthly +2027-01 to 2036-12$'
expect_line '^0 errors, 0 warnings$'

# The longest timeline, with balances that build forward and backward across all of it.
cat > long <<'MODEL'
timeline 0001 to 9999
input f: monthly flow
opening cash
cash = cash[-1] + f
closing needed
needed = needed[+1] + f
decade = sum(f[-119..0])
gap = last(needed - cash, year)
MODEL
"$PROGRAM" long > out
expect_line '^decade +flow +monthly +0010-12 to 9999-12$'
expect_line '^gap +balance +yearly +0001 to 9999$'
expect_line '^0 errors, 1 warning$'

# Year-to-date totals over the longest timeline, one of them in a loop, and 20,000 in a chain.
cat > years <<'MODEL'
timeline 0001-04 to 9999
input f: monthly flow
sold = ytd(f)
opening profit from 0002-12
profit: flow from 0003 = f - ytd(profit[-1]) * 1%
MODEL
"$PROGRAM" years > out
expect_line '^sold +flow +monthly +0002-01 to 9999-12$'
expect_line '^profit +flow +monthly +0003-01 to 9999-12$'
expect_line '^0 errors, 1 warning$'

{
  printf 'timeline 2027 to 2028\ninput s0: monthly flow from 2027-02\n'
  awk 'BEGIN { for (i = 20000; i > 0; i--) print "s" i " = ytd(s" i - 1 " * 2%)" }'
} > chain
"$PROGRAM" chain > out
expect_line '^s20000 +flow +monthly +2028-01 to 2028-12$'
expect_line '^0 errors, 0 warnings$'

# A trailing total that passes through 20,000 series in one loop, and is then added up.
{
  printf 'timeline 2027\ninput f: monthly flow\nopening cash\nopening fee from 2026\n'
  printf 'cash = cash[-1] + s20000\nfee = cash[-1] * charge\ninput charge: monthly rate\n'
  printf 's1 = sum(fee[-11..0])\nlatest = last(s20000, year)\n'
  awk 'BEGIN { for (i = 20000; i > 1; i--) print "s" i " = s" i - 1 " + f" }'
} > trailing
code=0
"$PROGRAM" trailing > out || code=$?
[ "$code" = 1 ] || { echo "expected exit code 1, but got $code"; exit 1; }
expect_line "'cash' adds up totals that overlap, so it counts 'fee' more than once$"
expect_line "help: its periods overlap: convert what it's made from first$"
expect_line '^2 errors, 0 warnings$'

# A phase for every other month of 2,000 years, and an undated line for the months between them.
{
  printf 'timeline 0001 to 2000\ninput f: monthly flow\nx = y + f\ny = x[-1]\nopening x\n'
  awk 'BEGIN { for (i = 23999; i > 0; i -= 2) {
    month = sprintf("%04d-%02d", i / 12 + 1, i % 12 + 1)
    print "x from " month " to " month " = x[-1] - f"
  } }'
} > phases
"$PROGRAM" phases > out
expect_line '^x +balance +monthly +0001-01 to 2000-12$'
expect_line '^0 errors, 0 warnings$'

# 20,000 balances that are worked out from each other one way, and later the other way.
{
  printf 'timeline 2027\ninput f: monthly flow\ninput s0: monthly balance to 2027-06\ns0 = s1\n'
  printf 'input s20000: monthly balance from 2027-07\ns20000 = s19999\n'
  awk 'BEGIN { for (i = 1; i < 20000; i++) {
    print "s" i " to 2027-06 = s" i - 1 " + f\ns" i " = s" i + 1 " - f"
  } }'
} > turning
"$PROGRAM" turning > out
expect_line '^s10000 +balance +monthly +2027-01 to 2027-12$'
expect_line '^0 errors, 0 warnings$'

# A running total that loses a share of itself by way of 20,000 declared flows.
{
  printf 'timeline 2027\ninput f: monthly flow\nopening x\nx = max(x[-1] + f - s20000, f)\n'
  printf 's0 = x[-1] * 0.03\n'
  awk 'BEGIN { for (i = 20000; i > 0; i--) print "s" i ": flow = s" i - 1 " * 0.9" }'
} > shares
code=0
"$PROGRAM" shares > out || code=$?
[ "$code" = 1 ] || { echo "expected exit code 1, but got $code"; exit 1; }
expect_line "'x' is a running total, like a balance, but it's compared with a flow$"
expect_line '^1 error, 0 warnings$'

# A balance whose own change comes back to it through 20,000 series, and is added to another.
{
  printf 'timeline 2027\ninput f: monthly flow\ninput cash: monthly balance\n'
  printf 'opening total from 2026\ntotal = cash + s20000\ns0 = total[-1] - total[-12]\n'
  awk 'BEGIN { for (i = 20000; i > 0; i--) print "s" i " = s" i - 1 " + f" }'
} > change
code=0
"$PROGRAM" change > out || code=$?
[ "$code" = 1 ] || { echo "expected exit code 1, but got $code"; exit 1; }
expect_line "'total' builds on its own past, so it sums the balance 'cash' across time$"
expect_line '^1 error, 0 warnings$'
