#!/bin/sh
# Runs a four-year term of a very large council with 100 corrections, which large.awk describes, and
# some variations of it. It starts in an empty folder.
set -eu
here=$(dirname "$0")

# Runs this command on the council with these options, and leaves its report in the file `out`.
run() {
  command=$1
  shift
  awk -f "$here/council.awk" -f "$here/large.awk" rules=1 "$@" /dev/null > council.json
  "$PROGRAM" "$command" council.json > out
  last_run="$command $*"
}

# Expects this many of the report's lines to match the pattern.
expect_lines() {
  found=$(grep -c -- "$2" out || true)
  if [ "$found" != "$1" ]; then
    echo "$last_run: $found lines match '$2', and not $1"
    exit 1
  fi
}

amended='the scheme was amended'

# For the last six months of each year, 20 paid members have resigned and 15 posts take their places.
run statement
expect_lines $((4 * 6 * (20 + 15))) ' ended '
expect_lines 0 'not paid as recorded'

# The statement is the same if ten of those ends were first entered wrongly.
mv out without_slips
run statement slips=1
diff without_slips out

run schedule
expect_lines $((4 * 15)) '-07-01 .* payable$'

# From April to December, each old and new holder has one line, which names their own appointment.
run statement minutes=1
expect_lines $((4 * 9 * 24)) ': '
expect_lines $((4 * 9 * 24)) '^\(M[0-9]*\) .*: \1 as '

run rates awards=yearly
expect_lines $((5 * 60)) ' P[0-9]'
expect_lines 60 '^2027-04-01  2027-12-31 .* 17,569.20$'

# Each of the 40 paid posts has a line for each award so far, in the months before the resignations.
run statement awards=yearly
expect_lines $((3 * 40 * 3)) " 2027-0[1-3] .*: $amended"
expect_lines $((3 * 40 * 4)) " 2027-0[4-6] .*: $amended"
expect_lines $((4 * 6 * (20 + 15))) ' ended '
expect_lines 0 'not paid as recorded'

# M90 to M99 accept 15 of their 40 awards, and M99 accepts none. Nobody else's lines or totals change.
others() { grep -v '^M9[0-9] ' out | tr -s ' '; }
others > without_declines
run statement awards=yearly declines=1
expect_lines 15 "^M9[0-9]  *2027-12 .*: $amended"
expect_lines 0 "^M99 .*: $amended"
others | diff without_declines -

# M90 declines ten awards, which is the limit. M91 to M99 have a line for each.
run statement awards=ten declines=1
expect_lines $((9 * 10)) "^M9[0-9]  *2027-12 .*: $amended"
expect_lines 0 "^M90 .*: $amended"
