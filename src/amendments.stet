// Works out a day's scheme from the original and its amendments.
part proofs/amendments

import time { Date, epoch_day }
import ./council { Amendment, Council, Post, Scheme }
import ./money { Amount, Money, max_amount }
import ./problems { Problem }

// The yearly pence that the amendment gives this post. An uplift is rounded to the nearest penny,
// with a half going up.
spec fn pence_after(post: Post, amendment: Amendment) -> Int {
  claim result >= 0

  if amendment.allowances is some(listed)
      and listed.by_post.first_where(each => each.0 == post.name) is some(named) {
    return named.1.units
  }

  uplift = amendment.uplift else return post.allowance.units
  (post.allowance.units * (10_000 + uplift.units) + 5_000) / 10_000
}

spec fn post_after(post: Post, amendment: Amendment) -> Post {
  Post { ..post, allowance: Money.units(min(pence_after(post, amendment), max_amount.units)) }
}

spec fn in_order(posts: [Post], order: [Text]) -> [Post] {
  claim result.size <= order.size

  order.filter_map(name => posts.first_where(post => post.name == name))
}

spec fn amended(scheme: Scheme, amendment: Amendment) -> Scheme {
  posts = scheme.posts.map(post => post_after(post, amendment))
  Scheme {
    ..scheme,
    cap: amendment.cap else scheme.cap,
    posts: if amendment.order is some(order) { in_order(posts, order) } else { posts },
  }
}

spec fn amended_in_turn(original: Scheme, amendments: [Amendment]) -> Scheme {
  last = amendments.last() else return original
  amended(amended_in_turn(original, amendments[..amendments.size - 1]), last)
}

// Two from the same day keep their order.
spec fn by_date(amendments: [Amendment]) -> [Amendment] {
  last = amendments.last() else return []
  earlier = by_date(amendments[..amendments.size - 1])
  at = earlier.find_where(each => epoch_day(each.from) > epoch_day(last.from)) else earlier.size
  earlier[..at] + [last] + earlier[at..]
}

// No amendment is lost or applied twice, and none goes before one with an earlier `from`.
pub proof fn each_applies_once_in_turn(amendments: [Amendment]) {
  spec sorted = by_date(amendments)
  claim is_permutation(sorted, amendments)
  claim every j in 0..sorted.size {
    every i in 0..j { epoch_day(sorted[i].from) <= epoch_day(sorted[j].from) }
  }

  if amendments.size > 0 { each_applies_once_in_turn(amendments[..amendments.size - 1]) }
}

pub spec fn begun_by(amendments: [Amendment], day: Int) -> [Amendment] {
  amendments.filter(each => epoch_day(each.from) <= day)
}

// The scheme that the rules give for the day with this number.
pub spec fn scheme_by(original: Scheme, amendments: [Amendment], day: Int) -> Scheme {
  opaque

  amended_in_turn(original, by_date(begun_by(amendments, day)))
}

// Whether no amendment takes an allowance past the limit, so that `post_after` cuts none short.
pub spec fn keeps_limit(original: Scheme, amendments: [Amendment]) -> Bool {
  opaque

  sorted = by_date(amendments)
  every at, amendment in sorted {
    every post in amended_in_turn(original, sorted[..at]).posts {
      pence_after(post, amendment) <= max_amount.units
    }
  }
}

// What the amendment makes of this post's allowance, which may be past the limit.
fn new_allowance(post: Post, amendment: Amendment) -> Money {
  claim result.units == pence_after(post, amendment)

  if amendment.allowances is some(listed) {
    for (name, amount) in listed.by_post {
      if name == post.name { return amount }
    }
  }

  uplift = amendment.uplift else return post.allowance
  allowance: Money = post.allowance
  (allowance * (10_000 + uplift.units)).div(10_000, :half_up)
}

fn reordered(posts: [Post], order: [Text]) -> List<Post> {
  claim result == in_order(posts, order)

  var ordered = List<Post>()
  for at, name in order {
    invariant ordered == in_order(posts, order[..at])

    ordered.push(posts.first_where(post => post.name == name) else panic("the order was checked"))
  }

  ordered
}

fn apply(edit scheme: Scheme, amendment: Amendment) {
  claim scheme == amended(old scheme, amendment)

  // A version of the record that passes the limit is refused. But a stage between two versions can
  // mix their amendments and pass it, which is no mistake of the clerk's, and only decides a cause.
  for at, edit post in scheme.posts {
    invariant scheme.posts
      == (old scheme.posts)[..at].map(each => post_after(each, amendment))
        + (old scheme.posts)[at..]

    post.allowance = min(new_allowance(post, amendment), max_amount)
  }

  if amendment.cap is some(cap) { scheme.cap = cap }
  if amendment.order is some(order) { scheme.posts = reordered(scheme.posts, order) }
}

fn in_turn(amendments: [Amendment]) -> List<Amendment> {
  claim result == by_date(amendments)

  var sorted = List<Amendment>()
  for amendment in amendments {
    sorted.insert(sorted.find_where(each => each.from > amendment.from) else sorted.size, amendment)
  }

  sorted
}

// `amendments` are in the order in which their ids were first entered.
pub fn scheme_on(original: Scheme, amendments: [Amendment], day: Date) -> Scheme {
  claim result == scheme_by(original, amendments, epoch_day(day))

  var scheme = original
  begun = in_turn(amendments.filter(each => each.from <= day))
  for amendment in begun { apply(edit scheme, amendment) }

  scheme
}

// Refuses amendments that take an allowance past the limit, on any day.
pub fn check_limit(original: Scheme, amendments: [Amendment]) {
  claim succeeds == keeps_limit(original, amendments)

  var scheme = copy original
  for at, amendment in in_turn(amendments) {
    invariant scheme == amended_in_turn(original, by_date(amendments)[..at])

    if scheme.posts.first_where(post => new_allowance(post, amendment) > max_amount) is some(post) {
      fail Problem.raised_too_far(amendment.id, post.name)
    }

    apply(edit scheme, amendment)
  }
}
