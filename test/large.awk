# The term for large.sh, which is run with council.awk. Every post has a new holder each year, who was
# recorded in time and paid 1,000 a month if their post is within the cap. Then 25 of each year's
# holders turn out to have resigned at the end of June. The options are:
#
#   slips=1         Ten of those resignations are first entered with the wrong day.
#   minutes=1       Nobody resigns. Twelve posts change hands each April, new holders first.
#   awards=yearly   Each year has an award of 10%, which is backdated to April.
#   awards=ten      There are ten awards of 1%, all from the first day.
#   declines=1      M90 to M99 decline some of the yearly awards, or M90 declines all ten.

function holder(year, post) { return (post + 30 * year) % MEMBERS }

function write_appointments(    year, post, from, to) {
  for (year = FIRST_YEAR; year <= LAST_YEAR; year++) {
    from = year "-01-01"
    to = year "-12-31"
    for (post = 0; post < POSTS; post++) {
      item(object(appointment(year "/" post, holder(year, post), "post", "P" post, from, to)))
    }
  }
}

function write_corrections(    year, turn) {
  if (slips) end_posts(FIRST_YEAR, 20, 29, "03-31")
  for (year = FIRST_YEAR; year <= LAST_YEAR; year++) {
    if (minutes) hand_over_in_april(year, 20, 31)
    else end_posts(year, 20, 44, "06-30")
  }

  if (awards == "yearly") {
    for (year = FIRST_YEAR; year <= LAST_YEAR; year++) item(yearly_award(year))
  }

  if (awards == "ten") {
    for (turn = 0; turn < 10; turn++) item(award("S" turn, FIRST_YEAR "-01-01", 1))
  }
}

function end_posts(year, first, last, day,    post) {
  for (post = first; post <= last; post++) item(ending(year "/" post, year "-" day))
}

# Each successor has no other post that year. The old holders' ends follow, in the opposite order.
function hand_over_in_april(year, first, last,    post, id, successor, from, to) {
  from = year "-04-01"
  to = year "-12-31"
  for (post = first; post <= last; post++) {
    id = "new " year "/" post
    successor = holder(year, post + POSTS)
    item(correction("add", appointment(id, successor, "post", "P" post, from, to)))
  }

  for (post = last; post >= first; post--) item(ending(year "/" post, year "-03-31"))
}

function write_waivers(    turn) {
  if (declines && awards == "yearly") decline_yearly_awards(90)
  if (declines && awards == "ten") {
    for (turn = 0; turn < 10; turn++) item(declining(90, "S" turn))
  }
}

function write_payments(    year, month_of_year, post) {
  for (year = FIRST_YEAR; year <= LAST_YEAR; year++) {
    for (month_of_year = 1; month_of_year <= 12; month_of_year++) {
      for (post = 0; post < CAP; post++) {
        item(payment("M" holder(year, post), sprintf("%d-%02d", year, month_of_year), 1000))
      }
    }
  }
}
