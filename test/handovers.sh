#!/bin/sh
# Runs four-year terms of 120 members in which all 60 posts change hands every year. Each new holder
# is added with no end, and is ended when the next takes over, which makes 480 corrections. It starts
# in an empty folder.
set -eu

# Prints a council with no payments, and so with no closing brace. Its arguments set these:
#   rules=1     deputies, group rules, and a different allowance for each post
#   days=one    all of a year's handovers are on one day
#   days=mixed  they come in another order each year
#   awards=1    a backdated award is entered at the end of each year
#   declines=1  ten members each decline some of those
#   month=M     the period is just this month, with the corrections that were entered before it
council() {
  awk 'function entry(text) { printf "%s%s\n", comma, text; comma = "," }
  function correct(day, text) { if (!month || day < month) entry(text) }
  function section(name) { printf "], \"%s\": [\n", name; comma = "" }
  function last_day(y, m) { return m == 2 ? 28 + (y % 4 == 0) : 30 + (m + (m > 7)) % 2 }
  function date(y, n,   m) {
    for (m = 1; n > last_day(y, m); m++) n -= last_day(y, m)
    return sprintf("%d-%02d-%02d", y, m, n)
  }
  function turn(y, p) { return days == "mixed" ? (p * (6 * (y - 2023) + 1) * 7 + 13 * y) % 61 : p }
  function start(y, p) { return days == "one" ? 10 : 10 + 5 * turn(y, p) }
  function held(y, p) {
    return sprintf("\"id\": \"%d/%d\", \"member\": \"M%d\", \"role\": {\"post\": \"P%d\"}, \"from\": \"%s\"", y, p, (p + 17 * (y - 2023)) % 120, p, date(y, start(y, p)))
  }
  END {
    from = month ? month "-01" : "2024-01-01"
    printf "{\"period\": {\"from\": \"%s\", \"to\": \"%s\"},\n", from, month ? from : "2027-12-31"
    printf "\"scheme\": {\"cap\": 40, \"long_vacancy_days\": 28, \"groups\": [\"G\", \"H\"], \"posts\": ["
    for (p = 0; p < 60; p++) {
      extra = rules && p < 10 ? sprintf(", \"deputy\": \"P%d\"", p + 10) : ""
      if (rules && p % 10 == 0) extra = extra ", \"reserved_for\": {\"group\": \"G\", \"min_size\": 12}"
      entry(sprintf("{\"name\": \"P%d\", \"allowance\": %d%s}", p, rules ? 24000 - 300 * p : 12000, extra))
    }
    print "]}, \"members\": ["; comma = ""
    for (m = 0; m < 120; m++) entry(sprintf("\"M%d\"", m))
    section("appointments")
    for (p = 0; p < 60; p++) entry("{" held(2023, p) "}")
    for (m = 0; m < 120; m++)
      entry(sprintf("{\"id\": \"G%d\", \"member\": \"M%d\", \"role\": {\"group\": \"%s\"}, \"from\": \"2023-01-01\"}", m, m, rules && m % 2 ? "H" : "G"))
    section("corrections")
    for (y = 2024; y < 2028; y++) {
      for (n = 0; n < 61; n++) for (p = 0; p < 60; p++) if (turn(y, p) == n) {
        day = date(y, start(y, p))
        correct(day, sprintf("{\"change\": \"redate\", \"id\": \"%d/%d\", \"to\": \"%s\"}", y - 1, p, date(y, start(y, p) - 1)))
        correct(day, "{\"change\": \"add\", " held(y, p) "}")
      }
      if (awards)
        correct(y "-12-31", sprintf("{\"change\": \"amend\", \"id\": \"S%d\", \"from\": \"%d-04-01\", \"uplift\": 10}", y, y))
    }
    section("waivers")
    if (declines && !month) for (m = 20; m < 30; m++) for (y = 2024; y < 2028; y++) if (int((m - 14) / 2 ^ (y - 2024)) % 2)
      entry(sprintf("{\"member\": \"M%d\", \"from\": \"2024-01-01\", \"declines\": \"S%d\"}", m, y))
    print "]"
  }' "$@" /dev/null
}

# Pays each month by the record as first entered, or if payroll is "behind", as it stood when the
# month began. The other arguments are the council's.
payments() {
  payroll=$1; shift
  for year in 2024 2025 2026 2027; do for m in 01 02 03 04 05 06 07 08 09 10 11 12; do
    if [ "$payroll" = behind ] || [ "$year-$m" = 2024-01 ]; then
      { council "$@" month="$year-$m"; echo '}'; } | "$PROGRAM" schedule - > paid
    fi
    awk -v month="$year-$m" '$NF == "payable" {
      gsub(/[,.]/, "", $(NF - 1))
      printf ",{\"member\": \"%s\", \"month\": \"%s\", \"amount\": %.2f}\n", $1, month, int(($(NF - 1) + 6) / 12) / 100
    }' paid
  done; done
}

# Expects a term's statement to have this checksum. The other arguments are those of `payments`. It
# gets at least five times the CPU time that it needs.
expect_statement() {
  sum=$1; payroll=$2; shift 2
  payments "$payroll" "$@" > list
  { council "$@"; printf ', "payments": ['; sed '1s/^,//' list; echo ']}'; } > term.json
  if [ "$payroll" = behind ]; then seconds=5; else seconds=20; fi
  (ulimit -t $seconds; "$PROGRAM" statement term.json > out) || { echo "no statement: $payroll $*"; exit 1; }
  [ "$(cksum < out)" = "$sum" ] || { echo "another statement: $payroll $*"; exit 1; }
}

expect_statement '360042134 261109' first
[ "$(grep -c ': ' out)" = 3205 ]
[ "$(sed -n 2p out)" = 'M0      2024-01              709.68  2023/0: M0 as P0 ended 2024-01-09' ]

expect_statement '1361964239 326662' first rules=1
expect_statement '4220903601 319466' first rules=1 days=one
expect_statement '2354794735 309686' first rules=1 days=mixed
expect_statement '3366227141 152121' behind rules=1 awards=1
expect_statement '3919583683 157978' behind rules=1 awards=1 days=mixed
expect_statement '1410103901 393715' first rules=1 awards=1 declines=1
