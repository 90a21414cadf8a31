#!/bin/sh
# Runs a four-year term of a very large council: 120 members, 60 posts that change hands every year,
# and 100 corrections. It starts in an empty folder.
set -eu

awk 'function entry(text) { printf "%s%s\n", comma, text; comma = "," }
function section(name) { printf "], \"%s\": [\n", name; comma = "" }
BEGIN {
  print "{\"period\": {\"from\": \"2024-01-01\", \"to\": \"2027-12-31\"},"
  print "\"scheme\": {\"cap\": 40, \"long_vacancy_days\": 28, \"groups\": [\"G0\", \"G1\"], \"posts\": ["
  for (p = 0; p < 60; p++) {
    extra = p < 10 ? sprintf(", \"deputy\": \"Post %d\"", p + 10) : ""
    if (p % 10 == 0) extra = extra ", \"reserved_for\": {\"group\": \"G0\", \"min_size\": 12}"
    entry(sprintf("{\"name\": \"Post %d\", \"allowance\": 12000%s}", p, extra))
  }
  print "]}, \"members\": ["; comma = ""
  for (m = 0; m < 120; m++) entry(sprintf("\"Member %d\"", m))
  section("appointments")
  for (m = 0; m < 120; m++)
    entry(sprintf("{\"id\": \"G%d\", \"member\": \"Member %d\", \"role\": {\"group\": \"G%d\"}, \"from\": \"2024-01-01\"}", m, m, m % 2))
  for (y = 2024; y < 2028; y++) for (p = 0; p < 60; p++)
    entry(sprintf("{\"id\": \"%d/%d\", \"member\": \"Member %d\", \"role\": {\"post\": \"Post %d\"}, \"from\": \"%d-01-01\", \"to\": \"%d-12-31\"}", y, p, (p + 30 * y) % 120, p, y, y))
  section("corrections")
  for (y = 2024; y < 2028; y++) for (p = 20; p < 45; p++)
    entry(sprintf("{\"change\": \"redate\", \"id\": \"%d/%d\", \"to\": \"%d-06-30\"}", y, p, y))
  section("payments")
  for (y = 2024; y < 2028; y++) for (m = 1; m <= 12; m++) for (p = 0; p < 40; p++)
    entry(sprintf("{\"member\": \"Member %d\", \"month\": \"%d-%02d\", \"amount\": 1000}", (p + 30 * y) % 120, y, m))
  print "]}"
}' > council.json

# For the last six months of each year, 20 paid members have resigned and 15 posts take their places.
"$PROGRAM" statement council.json > out
[ "$(grep -c ' ended ' out)" = $((4 * 6 * (20 + 15))) ]
if grep -q 'not paid as recorded' out; then exit 1; fi

# The statement is the same if ten of those ends were first entered wrongly.
awk '{ print } /"corrections"/ {
  for (p = 20; p < 30; p++)
    printf "{\"change\": \"redate\", \"id\": \"2024/%d\", \"to\": \"2024-03-31\"},\n", p
}' council.json > twice.json
"$PROGRAM" statement twice.json > again
diff out again

"$PROGRAM" schedule council.json > out
[ "$(grep -c -- '-07-01 .* payable$' out)" = $((4 * 15)) ]

# Each year, twelve posts change hands in April, and the minutes give the new holders first.
awk '/"corrections"/ {
  print
  for (y = 2024; y < 2028; y++) {
    for (p = 20; p < 32; p++)
      printf "%s{\"change\": \"add\", \"id\": \"new %d/%d\", \"member\": \"Member %d\", \"role\": {\"post\": \"Post %d\"}, \"from\": \"%d-04-01\", \"to\": \"%d-12-31\"}\n", n++ ? "," : "", y, p, (p + 60 + 30 * y) % 120, p, y, y
    for (p = 31; p >= 20; p--)
      printf ",{\"change\": \"redate\", \"id\": \"%d/%d\", \"to\": \"%d-03-31\"}\n", y, p, y
  }
  next
}
!/"redate"/' council.json > minutes.json

# For the other nine months, each old and new holder has one line, which names their own appointment.
"$PROGRAM" statement minutes.json > out
[ "$(grep -c ': ' out)" = $((4 * 9 * 24)) ]
[ "$(grep -c '^\(Member [0-9]*\) .*: \1 as ' out)" = $((4 * 9 * 24)) ]

# The first council has an award of 10% every year, which is backdated to April.
awk '/"payments"/ {
  for (y = 2024; y < 2028; y++)
    printf ",{\"change\": \"amend\", \"id\": \"S%d\", \"from\": \"%d-04-01\", \"uplift\": 10}\n", y, y
}
{ print }' council.json > awards.json

# Each of the 40 paid posts has a line for each award so far, in the months before the resignations.
"$PROGRAM" statement awards.json > out
[ "$(grep -c ' 2027-0[1-3] .*: the scheme was amended' out)" = $((3 * 40 * 3)) ]
[ "$(grep -c ' 2027-0[4-6] .*: the scheme was amended' out)" = $((3 * 40 * 4)) ]
[ "$(grep -c ' ended ' out)" = $((4 * 6 * (20 + 15))) ]
if grep -q 'not paid as recorded' out; then exit 1; fi

"$PROGRAM" rates awards.json > out
[ "$(grep -c ' Post [0-9]' out)" = $((5 * 60)) ]
[ "$(grep -c '^2027-04-01  2027-12-31 .* 17,569.20$' out)" = 60 ]

# Members 90 to 99 each decline a different set of those awards, given by the bits of 6 to 15.
awk '/"payments"/ {
  print "], \"waivers\": ["
  for (m = 90; m < 100; m++) for (y = 2024; y < 2028; y++) if (int((m - 84) / 2 ^ (y - 2024)) % 2)
    printf "%s{\"member\": \"Member %d\", \"from\": \"2024-01-01\", \"declines\": \"S%d\"}\n", n++ ? "," : "", m, y
}
{ print }' awards.json > declined.json

# They accept 15 of their 40, and the last accepts none. Nobody else's lines or totals change.
"$PROGRAM" statement declined.json > out
[ "$(grep -c '^Member 9[0-9]  *2027-12 .*: the scheme was amended' out)" = 15 ]
if grep -q '^Member 99 .*: the scheme was amended' out; then exit 1; fi
"$PROGRAM" statement awards.json | grep -v '^Member 9[0-9] ' | tr -s ' ' > others
grep -v '^Member 9[0-9] ' out | tr -s ' ' | diff others -

# The first council has ten awards of 1% from its first day, and Member 90 declines them all, which is
# the limit. The other members who hold those first ten posts have a line for each.
awk '/"payments"/ {
  for (n = 0; n < 10; n++)
    printf ",{\"change\": \"amend\", \"id\": \"S%d\", \"from\": \"2024-01-01\", \"uplift\": 1}\n", n
  print "], \"waivers\": ["
  for (n = 0; n < 10; n++)
    printf "%s{\"member\": \"Member 90\", \"from\": \"2024-01-01\", \"declines\": \"S%d\"}\n", n ? "," : "", n
}
{ print }' council.json > limit.json
"$PROGRAM" statement limit.json > out
[ "$(grep -c '^Member 9[0-9]  *2027-12 .*: the scheme was amended' out)" = $((9 * 10)) ]
if grep -q '^Member 90 .*: the scheme was amended' out; then exit 1; fi
