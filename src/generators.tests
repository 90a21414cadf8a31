// Draws small councils from a seed, for comparisons.tests. Some of those tests keep a seed that
// once found a bug, so a change to what's drawn, or in what order, takes their cases away.
import random
import time { Date }
import ./council {
  Allowances, Amendment, Appointment, Correction, Council, GroupRule, NewDates, Payment, Period,
  Post, Role, Scheme, Uplift, Waiver,
}
import ./model {
  Amendments, Pence, Story, Version, change_between, date, day_of, dues, entry_for, named_by,
  with_entry,
}
import ./money { Amount, Money }
import ./samples { canceled }

// The days of a schedule's period, which has February and two part months.
pub const period_days = 50

// A statement's period is the whole of those months, from 1 January to 31 March.
pub const quarter_start = -20
pub const quarter_end = 70

pub const members: List<Text> = ["Ann", "Bo", "Cy", "Di"]
const groups: List<Text> = ["Red", "Blue"]

fn pick<T: Copy + Owned>(edit rng: random.Rng, choices: [T]) -> T {
  choices[rng.below(choices.size)]
}

fn pounds(edit rng: random.Rng) -> Amount {
  choices: List<Amount> = [0, 1_000, 1_000, 2_345.67, 9_000]
  pick(edit rng, choices)
}

pub fn as_payments(pence: Pence) -> List<Payment> {
  pence.map((key, units) => Payment { member: key.0, month: key.1, amount: Money.units(units) })
}

// ---- Councils whose mistakes are each corrected once ----

fn draw_scheme(edit rng: random.Rng) -> Scheme {
  var posts = List<Post>()
  for index in 0..5 {
    var post = Post { name: "P{index}", allowance: pounds(edit rng) }
    if rng.below(2) == 0 { post.deputy = "P{(index + 1 + rng.below(4)) % 5}" }
    if rng.below(3) == 0 {
      post.reserved_for = GroupRule { group: pick(edit rng, groups), min_size: rng.below(4) }
    }

    posts.push(post)
  }

  Scheme { cap: rng.below(5), long_vacancy_days: rng.below(20), posts, groups }
}

// One appointment after another, with gaps, from before the period until after it.
fn draw_succession(
  edit rng: random.Rng,
  edit record: List<Appointment>,
  people: [Text],
  roles: [Role],
) {
  var from = rng.below(40) - 30
  while from < period_days + 10 and rng.below(8) > 0 {
    to = from + rng.below(40)
    is_open = rng.below(5) == 0
    record.push(Appointment {
      id: "A{record.size}",
      member: pick(edit rng, people),
      role: pick(edit rng, roles),
      from: date(from),
      to: if is_open { none } else { date(to) },
    })

    if is_open { return }
    from = to + 1 + rng.below(2) * rng.below(25)
  }
}

// Returns a council whose record has mistakes and the corrections to them, and the true
// appointments.
pub fn draw_council(seed: u64) -> (Council, List<Appointment>) {
  var rng = random.new(seed), truth = List<Appointment>()
  scheme = draw_scheme(edit rng)
  for post in scheme.posts {
    draw_succession(edit rng, edit truth, members, [:post(post.name)])
  }

  for member in members {
    draw_succession(edit rng, edit truth, [member], [:group("Red"), :group("Blue")])
  }

  known_until: Date? = if rng.below(2) == 0 { none } else { date(40 + rng.below(30)) }
  period = Period { from: date(0), to: date(period_days - 1), known_until }
  var sample = Council { scheme, period, members, appointments: [] }
  for actual in truth {
    mistaken = Appointment { ..actual, from: date(rng.below(60) - 10), to: none }
    match rng.below(12) {
      0 => sample.corrections.push(:add(actual))
      1 => {
        sample.appointments.push(mistaken)
        sample.corrections.push(:redate(NewDates {
          id: actual.id,
          from: actual.from,
          to: some(actual.to),
        }))
      }
      2 => {
        sample.appointments.extend([actual, Appointment { ..mistaken, id: "X{actual.id}" }])
        sample.corrections.push(canceled("X{actual.id}"))
      }
      else => sample.appointments.push(actual)
    }
  }

  rng.shuffle(edit sample.corrections)
  for _ in 0..rng.below(4) {
    from = quarter_start + rng.below(60)
    waiver = Waiver {
      member: pick(edit rng, members),
      from: date(from),
      to: if rng.below(2) == 0 { none } else { date(from + rng.below(40)) },
      yearly: if rng.below(2) == 0 { none } else { pounds(edit rng) },
    }

    // A yearly waiver that's repeated is refused.
    if waiver.yearly is none or not sample.waivers.has(waiver) { sample.waivers.push(waiver) }
  }

  (sample, truth)
}

// The same for whole months, which a statement needs.
pub fn draw_quarter(seed: u64) -> (Council, List<Appointment>) {
  (drawn, truth) = draw_council(seed)
  (
    Council {
      ..drawn,
      period: Period { ..drawn.period, from: date(quarter_start), to: date(quarter_end) },
    },
    truth,
  )
}

// ---- Corrections that are themselves corrected ----

// A story with no corrections yet, whose record is this version.
fn story_from(sample: Council, take first: Version) -> Story {
  Story { sample: Council { ..sample, corrections: [] }, versions: [first] }
}

// Enters a correction, which leaves the record as `after`.
fn Story.enter(edit self, take correction: Correction, take after: Version) {
  @sample.corrections.push(correction)
  @versions.push(after)
}

// Enters whatever corrections make the appointment stand like this.
fn Story.correct(edit self, id: Str, entry: Appointment?) {
  was = entry_for(@latest().appointments, id)
  correction = change_between(id, was, entry) else return
  if correction is :add(_) and was is not none { @correct(id, none) }

  var after = @latest()
  after.appointments = with_entry(after.appointments, id, entry)
  @enter(correction, after)
}

// Enters a correction to an amendment, which leaves it as `now`.
fn Story.correct_amendment(edit self, correction: Correction, now: Amendment?) {
  var after = @latest()
  after.amendments[named_by(correction)] = now
  @enter(correction, after)
}

// A council whose clerk gets a few appointments wrong again and again, before putting them right.
pub fn draw_second_thoughts(seed: u64) -> Story {
  (drawn, truth) = draw_quarter(seed)
  var rng = random.new(~seed)
  var story = story_from(drawn, Version { appointments: drawn.appointments, amendments: Map() })
  var troubled = List<Appointment>()
  for _ in 0..min(3, truth.size) {
    actual = truth[rng.below(1 + rng.below(truth.size))]
    troubled.push(
      if rng.below(4) == 0 { Appointment { ..actual, id: "Y{actual.id}" } } else { actual }
    )
  }

  var steps = List<(Text, Appointment?)>()
  for correction in drawn.corrections {
    steps.push((named_by(correction), entry_for(truth, named_by(correction))))
  }

  for actual in troubled {
    for _ in 0..1 + rng.below(2) {
      day = date(rng.below(60) - 10)
      mistaken: Appointment? = match rng.below(6) {
        0 => none
        1 => Appointment { ..actual, member: pick(edit rng, members) }
        2 => Appointment { ..actual, from: min(day, actual.to else day) }
        3 => Appointment { ..actual, from: day, to: none }
        else => Appointment { ..actual, to: max(day, actual.from) }
      }

      steps.push((actual.id, mistaken))
    }

    steps.push((actual.id, entry_for(truth, actual.id)))
  }

  rng.shuffle(edit steps)
  for (id, entry) in steps { story.correct(id, entry) }
  for (id, _) in steps { story.correct(id, entry_for(truth, id)) }

  story
}

// Each month's payroll follows some version of the record, and some payments fit none.
pub fn draw_payments(edit story: Story, seed: u64, due_by_version: [Pence]) {
  var rng = random.new(seed / 2)
  for month in story.sample.period.months() {
    followed = due_by_version[rng.below(1 + rng.below(due_by_version.size))]
    for member in members {
      pence = if rng.below(5) == 0 {
        rng.below(40_000)
      } else {
        followed.get((member, month)) else 0
      }

      story.sample.payments.push(Payment { member, month, amount: Money.units(pence) })
    }
  }
}

// Five posts have a holder each. Some pass to a newcomer, and the halves of those handovers are
// entered in any order. An end may first be entered as a later day.
pub fn draw_reshuffle(seed: u64) -> Council {
  var rng = random.new(seed)
  var sample = Council {
    scheme: Scheme { cap: rng.below(6), long_vacancy_days: 0, posts: [] },
    period: Period { from: date(quarter_start), to: date(quarter_end) },
    members: [],
    appointments: [],
  }

  var slips = List<Correction>()
  for index in 0..5 {
    sample.scheme.posts.push(Post { name: "P{index}", allowance: pounds(edit rng) })
    sample.members.extend(["Old {index}", "New {index}"])
    outgoing = Appointment {
      id: "O{index}",
      member: "Old {index}",
      role: :post("P{index}"),
      from: date(-30),
    }

    sample.appointments.push(outgoing)
    if rng.below(4) == 0 { continue }

    day = quarter_start + rng.below(80)
    incoming = Appointment { ..outgoing, id: "N{index}", member: "New {index}", from: date(day) }
    sample.corrections.push(:add(incoming))
    sample.corrections.push(:redate(NewDates { id: outgoing.id, to: some(date(day - 1)) }))
    if rng.below(6) == 0 {
      slips.push(:redate(NewDates { id: outgoing.id, to: some(date(quarter_end + 5)) }))
    }
  }

  rng.shuffle(edit sample.corrections)
  sample.corrections = slips + sample.corrections
  sample.payments = as_payments(dues(sample, sample.appointments))
  sample
}

// ---- Amendments, and members who decline them ----

// Most begin on one of a few days, so that they often tie. Some are outside the period.
fn draw_start(edit rng: random.Rng) -> Date {
  date(
    if rng.below(3) == 0 { rng.below(120) - 40 } else { pick(edit rng, [quarter_start, 11, 25]) }
  )
}

pub fn draw_amendment(edit rng: random.Rng, id: Str) -> Amendment {
  uplifts: List<Uplift> = [-100, -12.5, 0, 2.5, 3.33, 50, 100]
  var order = List.filled_by(5, index => "P{index}")
  rng.shuffle(edit order)
  amounts = Allowances { by_post: order[..1 + rng.below(2)].map(name => (name, pounds(edit rng))) }
  fields = 1 + rng.below(15)  // a bit for each of the four
  Amendment {
    id,
    from: draw_start(edit rng),
    uplift: if (fields & 1) == 0 { none } else { pick(edit rng, uplifts) },
    allowances: if (fields & 2) == 0 { none } else { amounts },
    cap: if (fields & 4) == 0 { none } else { rng.below(5) },
    order: if (fields & 8) == 0 { none } else { order },
  }
}

// Enters one of three amendments late, or else redates or cancels it.
fn draw_amendment_correction(edit rng: random.Rng, edit story: Story) {
  id = "S{rng.below(3)}"
  match story.latest().amendments.get(id) else none {
    none => {
      late = draw_amendment(edit rng, id)
      story.correct_amendment(:amend(late), late)
    }
    some(was) if rng.below(3) == 0 => {
      from = draw_start(edit rng)
      story.correct_amendment(:redate(NewDates { id, from }), Amendment { ..was, from })
    }
    else => story.correct_amendment(canceled(id), none)
  }
}

// Second thoughts about the appointments, with amendments and their corrections among them.
pub fn draw_amended(seed: u64) -> Story {
  plain = draw_second_thoughts(seed)
  var rng = random.new(seed / 3), in_time = Amendments()
  for index in reverse 0..rng.below(3) {
    in_time["S{index}"] = draw_amendment(edit rng, "S{index}")
  }

  var story =
    story_from(plain.amended_by(in_time), Version { ..plain.versions[0], amendments: in_time })
  positions = List.filled_by(rng.below(8), _ => rng.below(plain.versions.size))
  for at in 0..plain.versions.size {
    for _ in 0..positions.count(each => each == at) {
      draw_amendment_correction(edit rng, edit story)
    }

    id = named_by(plain.sample.corrections.get(at) else break)
    story.correct(id, entry_for(plain.versions[at + 1].appointments, id))
  }

  story
}

// The same with one more award, where members decline some of the amendments, often several at
// once.
pub fn draw_declining(seed: u64) -> Story {
  var story = draw_amended(seed), rng = random.new(seed / 7)
  award = Amendment { id: "R", from: draw_start(edit rng), uplift: 7.5 }
  story.correct_amendment(:amend(award), award)
  for id, _ in story.latest().amendments {
    for _ in 0..rng.below(7) {
      from = draw_start(edit rng)
      story.sample.waivers.push(Waiver {
        member: pick(edit rng, members),
        from,
        to: if rng.below(2) == 0 { none } else { date(day_of(from) + rng.below(60)) },
        declines: id,
      })
    }
  }

  rng.shuffle(edit story.sample.waivers)
  story
}

// A council with four amendments, each of which every member declines from some day.
pub fn draw_declining_all(seed: u64) -> Council {
  (drawn, truth) = draw_quarter(seed)
  var sample = Council { ..drawn, appointments: truth, corrections: [] }, rng = random.new(~seed)
  for index in 0..4 {
    sample.amendments.push(draw_amendment(edit rng, "S{index}"))
    for member in members {
      sample.waivers.push(Waiver { member, from: draw_start(edit rng), declines: "S{index}" })
    }
  }

  sample
}
