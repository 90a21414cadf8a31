# The term for handovers.sh, which is run with council.awk. Every post changes hands every year, one
# every five days from 10 January. Each new holder is added with no end, and is ended when the next
# takes over, which makes 480 corrections. The options are:
#
#   days=one     All of a year's handovers are on one day.
#   days=mixed   They come in another order each year.
#   awards=1     An award of 10%, which is backdated to April, is entered at the end of each year.
#   declines=1   M20 to M29 each decline some of those.
#   month=M      Only the corrections that were entered before this month are given.
#
# The payments are read from the input, which has a member, a month and an amount on each line.

{ payments[NR] = payment($1, $2, $3) }

function write_payments(    line) {
  for (line = 1; line <= NR; line++) item(payments[line])
}

function days_in_month(year, month_of_year) {
  if (month_of_year == 2) return year % 4 == 0 ? 29 : 28
  return month_of_year ~ /^(4|6|9|11)$/ ? 30 : 31
}

# The date of a day of the year, where 1 is 1 January.
function date(year, day,    month_of_year) {
  for (month_of_year = 1; day > days_in_month(year, month_of_year); month_of_year++) {
    day -= days_in_month(year, month_of_year)
  }

  return sprintf("%d-%02d-%02d", year, month_of_year, day)
}

# How many years after the first holders, who took office before the period.
function round_of(year) { return year - FIRST_YEAR + 1 }

# When the post changes hands among the year's others, from 0 to 60. 61 is prime, so mixing them gives
# no two posts the same turn.
function turn_of(year, post) {
  return days == "mixed" ? (7 * (6 * round_of(year) + 1) * post + 13 * year) % 61 : post
}

function first_day(year, post) { return days == "one" ? 10 : 10 + 5 * turn_of(year, post) }

function new_holder(year, post,    member, from) {
  member = (post + 17 * round_of(year)) % MEMBERS
  from = date(year, first_day(year, post))
  return appointment(year "/" post, member, "post", "P" post, from)
}

function write_appointments(    post) {
  for (post = 0; post < POSTS; post++) item(object(new_holder(FIRST_YEAR - 1, post)))
}

function write_corrections(    year, turn, post) {
  for (year = FIRST_YEAR; year <= LAST_YEAR; year++) {
    for (turn = 0; turn < 61; turn++) {
      for (post = 0; post < POSTS; post++) {
        if (turn_of(year, post) == turn) hand_over(year, post)
      }
    }

    if (awards) enter_on(year "-12-31", yearly_award(year))
  }
}

function hand_over(year, post,    day) {
  day = first_day(year, post)
  enter_on(date(year, day), ending((year - 1) "/" post, date(year, day - 1)))
  enter_on(date(year, day), correction("add", new_holder(year, post)))
}

function enter_on(day, change) {
  if (!month || day < month) item(change)
}

# A single month's council may not have the awards yet, and its schedule doesn't depend on waivers.
function write_waivers() {
  if (declines && !month) decline_yearly_awards(20)
}
