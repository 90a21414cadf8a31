// Why one day's scheme can stand for another's, and why it has the original's posts.
part of amendments

// Whether no amendment begins on the next day.
pub spec fn is_unamended_after(amendments: [Amendment], day: Int) -> Bool {
  every each in amendments { epoch_day(each.from) != day + 1 }
}

pub proof fn quiet_day_keeps_scheme(original: Scheme, amendments: [Amendment], day: Int) {
  require is_unamended_after(amendments, day)
  claim scheme_by(original, amendments, day) == scheme_by(original, amendments, day + 1)

  prove begun_by(amendments, day) == begun_by(amendments, day + 1)
}

// Whether any order that the amendment gives has each of the scheme's posts, and no name twice.
pub spec fn has_full_order(original: Scheme, amendment: Amendment) -> Bool {
  order = amendment.order else return true
  order.all_distinct(name => name) and every post in original.posts { order.has(post.name) }
}

pub spec fn has_distinct_names(posts: [Post]) -> Bool {
  every j in 0..posts.size {
    every i in 0..j { posts[i].name != posts[j].name }
  }
}

// No two posts share a name, and no amendment anywhere in the file leaves one out or repeats it.
pub spec fn has_full_orders(council: Council) -> Bool {
  opaque

  has_distinct_names(council.scheme.posts)
    and (every each in council.amendments { has_full_order(council.scheme, each) })
    and every correction in council.corrections {
      if correction is :amend(late) { has_full_order(council.scheme, late) }
    }
}

// Whether the two differ in nothing but their allowances.
pub spec fn is_same_post(one: Post, other: Post) -> Bool {
  one.name == other.name and one.deputy == other.deputy and one.reserved_for == other.reserved_for
}

pub spec fn is_among(post: Post, posts: [Post]) -> Bool {
  any each in posts { is_same_post(post, each) }
}

// Whether these are the original posts, once each, in any order and with any allowances.
pub spec fn are_same_posts(original: [Post], posts: [Post]) -> Bool {
  has_distinct_names(posts)
    and (every post in posts { is_among(post, original) })
    and every post in original { is_among(post, posts) }
}

proof fn order_keeps_posts(posts: [Post], order: [Text]) {
  require has_distinct_names(posts), order.all_distinct(name => name)

  spec ordered = in_order(posts, order)
  claim every post in ordered { posts.has(post) and order.has(post.name) }
  claim every post in posts {
    if order.has(post.name) { ordered.has(post) }
  }

  claim has_distinct_names(ordered)

  if order.size > 0 { order_keeps_posts(posts, order[..order.size - 1]) }
}

proof fn amendment_keeps_posts(original: Scheme, scheme: Scheme, amendment: Amendment) {
  require are_same_posts(original.posts, scheme.posts), has_full_order(original, amendment)
  claim are_same_posts(original.posts, amended(scheme, amendment).posts)

  posts = scheme.posts.map(post => post_after(post, amendment))
  if amendment.order is some(order) { order_keeps_posts(posts, order) }
}

proof fn turns_keep_posts(original: Scheme, amendments: [Amendment]) {
  require has_distinct_names(original.posts)
  require every each in amendments { has_full_order(original, each) }
  claim are_same_posts(original.posts, amended_in_turn(original, amendments).posts)

  if amendments.last() is some(last) {
    earlier = amendments[..amendments.size - 1]
    turns_keep_posts(original, earlier)
    amendment_keeps_posts(original, amended_in_turn(original, earlier), last)
  }
}

pub proof fn scheme_keeps_posts(original: Scheme, amendments: [Amendment], day: Int) {
  require has_distinct_names(original.posts)
  require every each in amendments { has_full_order(original, each) }
  claim are_same_posts(original.posts, scheme_by(original, amendments, day).posts)

  each_applies_once_in_turn(begun_by(amendments, day))
  turns_keep_posts(original, by_date(begun_by(amendments, day)))
}
