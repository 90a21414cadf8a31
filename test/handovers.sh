#!/bin/sh
# Runs four-year terms in which every post changes hands every year, which handovers.awk describes. Each
# statement has to come in time, and be the same as it always was. It starts in an empty folder.
#
# The statements have thousands of lines, so only their checksums are kept. Those weren't worked out by
# hand. They're of what the program printed at commit dc49c4c, when these terms took it up to minutes, so
# they show that making it faster has changed no answer at this size.
#
# If one differs, build the last commit that passed too. Run this script in an empty folder for each
# build, with PROGRAM as that build's whole path, and compare the two folders' .txt files. Only if a
# change to the rules explains every line that differs, put the new checksum here, and say why in the
# commit. Otherwise it's a bug.
set -eu
here=$(dirname "$0")

# Prints a council. Its arguments are the options, and its input is the payments.
council() { awk -f "$here/council.awk" -f "$here/handovers.awk" "$@" -; }

# Prints a twelfth of each payable allowance in this schedule, to the nearest penny, as a payment for
# this month.
pay_month() {
  awk -v month="$1" '$NF == "payable" {
    yearly_pence = $(NF - 1)
    gsub(/[,.]/, "", yearly_pence)
    printf "%s %s %.2f\n", $1, month, int((yearly_pence + 6) / 12) / 100
  }' "$2"
}

# Pays each month by the record as "first" entered, or if payroll is "behind", as it stood when the
# month began. The other arguments are the council's.
payments() {
  payroll=$1
  shift
  for year in 2024 2025 2026 2027; do
    for month in 01 02 03 04 05 06 07 08 09 10 11 12; do
      if [ "$payroll" = behind ] || [ "$year-$month" = 2024-01 ]; then
        council "$@" month="$year-$month" < /dev/null | "$PROGRAM" schedule - > schedule
      fi

      pay_month "$year-$month" schedule
    done
  done
}

failures=0

report() {
  echo "$1"
  failures=$((failures + 1))
}

# Writes a term's statement to NAME.txt, and expects it to have this checksum. The other arguments are
# those of `payments`. It gets at least five times the CPU time that it needs.
expect_statement() {
  name=$1 expected=$2 payroll=$3
  shift 3
  payments "$payroll" "$@" > paid
  council "$@" < paid > "$name.json"

  if [ "$payroll" = behind ]; then seconds=5; else seconds=20; fi
  if ! (ulimit -t $seconds; "$PROGRAM" statement "$name.json" > "$name.txt"); then
    report "$name: the statement failed, or took over $seconds seconds"
    return
  fi

  found=$(cksum < "$name.txt")
  if [ "$found" != "$expected" ]; then
    report "$name: the checksum is $found, and not $expected. The top of $0 says what to do."
  fi
}

rules='rules=1 pay=graded'
expect_statement plain        '360042134 261109'  first
expect_statement rules        '1361964239 326662' first $rules
expect_statement one-day      '4220903601 319466' first $rules days=one
expect_statement mixed        '2354794735 309686' first $rules days=mixed
expect_statement behind       '3366227141 152121' behind $rules awards=1
expect_statement behind-mixed '3919583683 157978' behind $rules awards=1 days=mixed
expect_statement declined     '1410103901 393715' first $rules awards=1 declines=1
[ $failures = 0 ]

# M0 was paid 1,000.00 for January and left on the 9th, so 22 of its 31 days are recovered.
[ "$(sed -n 2p plain.txt)" = 'M0      2024-01              709.68  2023/0: M0 as P0 ended 2024-01-09' ]
[ "$(grep -c ': ' plain.txt)" = 3205 ]
