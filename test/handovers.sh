#!/bin/sh
# Runs four-year terms of 120 members in which all 60 posts change hands every year. Each new holder
# is added with no end, and is ended when the next takes over, which makes 480 corrections. It starts
# in an empty folder.
set -eu

# Prints a council with no payments, and so with no closing brace. Its settings are passed to awk.
council() {
  awk "$@" 'function entry(text) { printf "%s%s\n", comma, text; comma = "," }
  function section(name) { printf "], \"%s\": [\n", name; comma = "" }
  function date(y, n,   m, days) {
    for (m = 1; ; m++) {
      days = m == 2 ? 28 + (y % 4 == 0) : 30 + (m + (m > 7)) % 2
      if (n <= days) return sprintf("%d-%02d-%02d", y, m, n)
      n -= days
    }
  }
  function start(y, p) { return 10 + 5 * p }
  function held(y, p) {
    return sprintf("\"id\": \"%d/%d\", \"member\": \"M%d\", \"role\": {\"post\": \"P%d\"}, \"from\": \"%s\"", y, p, (p + 17 * (y - 2023)) % 120, p, date(y, start(y, p)))
  }
  BEGIN {
    print "{\"period\": {\"from\": \"2024-01-01\", \"to\": \"2027-12-31\"},"
    print "\"scheme\": {\"cap\": 40, \"long_vacancy_days\": 28, \"groups\": [\"G\"], \"posts\": ["
    for (p = 0; p < 60; p++) entry(sprintf("{\"name\": \"P%d\", \"allowance\": 12000}", p))
    print "]}, \"members\": ["; comma = ""
    for (m = 0; m < 120; m++) entry(sprintf("\"M%d\"", m))
    section("appointments")
    for (p = 0; p < 60; p++) entry("{" held(2023, p) "}")
    for (m = 0; m < 120; m++)
      entry(sprintf("{\"id\": \"G%d\", \"member\": \"M%d\", \"role\": {\"group\": \"G\"}, \"from\": \"2023-01-01\"}", m, m))
    section("corrections")
    for (y = 2024; y < 2028; y++) for (p = 0; p < 60; p++) {
      entry(sprintf("{\"change\": \"redate\", \"id\": \"%d/%d\", \"to\": \"%s\"}", y - 1, p, date(y, start(y, p) - 1)))
      entry("{\"change\": \"add\", " held(y, p) "}")
    }
    print "]"
  }'
}

# The statement gets ten seconds of CPU time, which is several times what it needs.
statement() { (ulimit -t 10; "$PROGRAM" statement term.json > out); }

# Payroll acted on none of it.
{
  council
  awk 'BEGIN {
    printf ", \"payments\": ["
    for (y = 2024; y < 2028; y++) for (m = 1; m <= 12; m++) for (p = 0; p < 40; p++)
      printf "%s{\"member\": \"M%d\", \"month\": \"%d-%02d\", \"amount\": 1000}\n", n++ ? "," : "", p, y, m
    print "]}"
  }'
} > term.json
statement
[ "$(grep -c ': ' out)" = 3205 ]
[ "$(sed -n 2p out)" = 'M0      2024-01              709.68  2023/0: M0 as P0 ended 2024-01-09' ]
[ "$(cksum < out)" = '360042134 261109' ]
