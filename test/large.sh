#!/bin/sh
# Runs the built program, $PROGRAM, on models that are far larger than any real forecast.
set -eu

expect_line() {
  grep -Eq -- "$1" out || { echo "expected '$1', but the report ends: $(tail -n 3 out)"; exit 1; }
}

# One running balance that passes through 20,000 series, written last to first.
{
  printf 'timeline 2027 to 2036\ninput f: monthly flow\nopening s0\ns0 = s20000\ns1 = s0[-1] + f\n'
  awk 'BEGIN { for (i = 20000; i > 1; i--) print "s" i " = s" i - 1 " + f" }'
} > ring
"$PROGRAM" ring > out
expect_line '^s10000 +balance +monthly +2027-01 to 2036-12$'
expect_line '^0 errors, 0 warnings$'

# The longest timeline, with balances that build forward and backward across all of it.
cat > long <<'MODEL'
timeline 0001 to 9999
input f: monthly flow
opening cash
cash = cash[-1] + f
closing needed
needed = needed[+1] + f
decade = sum(f[-119..0])
gap = last(needed - cash, year)
MODEL
"$PROGRAM" long > out
expect_line '^decade +flow +monthly +0010-12 to 9999-12$'
expect_line '^gap +balance +yearly +0001 to 9999$'
expect_line '^0 errors, 1 warning$'
