# Prints a large council as JSON: 120 members and 60 posts, for the four years from 2024 to 2027.
#
# It's run with a second file that says what happens in the term, by defining write_appointments,
# write_corrections, write_waivers and write_payments. That file lists its own options, and these are
# for any term:
#
#   rules=1       Ten posts have deputies, and six are reserved for one of two party groups.
#   pay=graded    Each post has a different allowance, and not 12,000.
#   month=M       The period is just the first day of this month.
#
# For example: awk -f council.awk -f large.awk rules=1 awards=yearly /dev/null
#
# In awk, a function's local variables are the parameters after the gap.

BEGIN {
  MEMBERS = 120
  POSTS = 60
  CAP = 40
  FIRST_YEAR = 2024
  LAST_YEAR = 2027
}

END {
  print "{"
  write_period()
  write_scheme()
  begin_list("members")
  write_members()
  next_list("appointments")
  write_appointments()
  write_groups()
  next_list("corrections")
  write_corrections()
  next_list("waivers")
  write_waivers()
  next_list("payments")
  write_payments()
  print "]}"
}

# ---- JSON ----

function begin_list(name) {
  print quoted(name) ": ["
  separator = ""
}

function next_list(name) {
  print "],"
  begin_list(name)
}

function item(value) {
  print separator value
  separator = ","
}

function quoted(text) { return "\"" text "\"" }
function object(fields) { return "{" fields "}" }
function field(name, value) { return quoted(name) ": " value }
function text_field(name, text) { return field(name, quoted(text)) }

# ---- Entries ----

# An appointment's fields. `kind` is "post" or "group", and an empty `to` leaves it open.
function appointment(id, member, kind, name, from, to,    fields) {
  fields = text_field("id", id) ", " text_field("member", "M" member)
  fields = fields ", " field("role", object(text_field(kind, name))) ", " text_field("from", from)
  return to ? fields ", " text_field("to", to) : fields
}

function correction(change, fields) { return object(text_field("change", change) ", " fields) }

function ending(id, day) {
  return correction("redate", text_field("id", id) ", " text_field("to", day))
}

function award(id, from, uplift,    fields) {
  fields = text_field("id", id) ", " text_field("from", from) ", " field("uplift", uplift)
  return correction("amend", fields)
}

function yearly_award(year) { return award("S" year, year "-04-01", 10) }

function declining(member, id,    fields) {
  fields = text_field("member", "M" member) ", " text_field("from", FIRST_YEAR "-01-01")
  return object(fields ", " text_field("declines", id))
}

function payment(name, for_month, amount,    fields) {
  fields = text_field("member", name) ", " text_field("month", for_month)
  return object(fields ", " field("amount", amount))
}

# ---- What every term has ----

function write_period(    from, to) {
  from = month ? month "-01" : FIRST_YEAR "-01-01"
  to = month ? from : LAST_YEAR "-12-31"
  print field("period", object(text_field("from", from) ", " text_field("to", to))) ","
}

function write_scheme(    post) {
  print quoted("scheme") ": {"
  print field("cap", CAP) ", " field("long_vacancy_days", 28) ","
  print field("groups", "[" quoted("G") ", " quoted("H") "]") ","
  begin_list("posts")
  for (post = 0; post < POSTS; post++) item(object(post_fields(post)))
  print "]},"
}

function post_fields(post,    allowance, fields, group_rule) {
  allowance = pay == "graded" ? 24000 - 300 * post : 12000
  fields = text_field("name", "P" post) ", " field("allowance", allowance)
  group_rule = object(text_field("group", "G") ", " field("min_size", 12))
  if (rules && post < 10) fields = fields ", " text_field("deputy", "P" (post + 10))
  if (rules && post % 10 == 0) fields = fields ", " field("reserved_for", group_rule)
  return fields
}

function write_members(    member) {
  for (member = 0; member < MEMBERS; member++) item(quoted("M" member))
}

function write_groups(    member, group) {
  for (member = 0; member < MEMBERS; member++) {
    group = rules && member % 2 ? "H" : "G"
    item(object(appointment("G" member, member, "group", group, "2023-01-01")))
  }
}

# Ten members, from number `first`, each decline a different set of the yearly awards. The sets are the
# numbers 6 to 15, with a bit for each year, so the last member declines all four.
function decline_yearly_awards(first,    turn, year) {
  for (turn = 0; turn < 10; turn++) {
    for (year = FIRST_YEAR; year <= LAST_YEAR; year++) {
      if (int((6 + turn) / 2 ^ (year - FIRST_YEAR)) % 2) item(declining(first + turn, "S" year))
    }
  }
}
