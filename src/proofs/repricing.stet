// Why a roster that's repriced is the one that the appointments would give.
part of repricing

// The same as `holdings_at`, before the holdings have their places.
spec fn repriced(holdings: [Holding], post: Post) -> [Holding] {
  holdings
    .filter(each => each.post == post.name)
    .map(each => Holding { ..each, allowance: post.allowance })
}

proof fn places_keep_holdings(places: [Place], holdings: [Holding], post: Post) {
  require places.size == holdings.size, every i, place in places { place.holding == holdings[i] }
  claim holdings_at(places, post) == repriced(holdings, post)

  if places.size > 0 {
    places_keep_holdings(places[..places.size - 1], holdings[..places.size - 1], post)
  }
}

proof fn name_finds_holdings(
  council: Council,
  record: [Appointment],
  posts: [Post],
  name: Text,
  day: Int,
) {
  require has_distinct_names(posts)

  spec found = posts
    .flat_map(post => holdings_of(council, record, post, day))
    .filter(each => each.post == name)
  claim every post in posts {
    if post.name == name { found == holdings_of(council, record, post, day) }
  }

  claim if every post in posts { post.name != name } { found.is_empty() }

  if posts.last() is some(last) {
    name_finds_holdings(council, record, posts[..posts.size - 1], name, day)
    own = holdings_of(council, record, last, day)
    prove own.filter(each => each.post == name) == if last.name == name { own } else { [] }
  }
}

proof fn same_post_same_holders(
  council: Council,
  record: [Appointment],
  scheme: Scheme,
  post: Post,
  day: Int,
) {
  require has_distinct_names(scheme.posts), any each in scheme.posts { is_same_post(post, each) }
  claim holdings_at(places_by(council, record, scheme, day), post)
    == holdings_of(council, record, post, day)

  holdings = scheme.posts.flat_map(each => holdings_of(council, record, each, day))
  places_keep_holdings(places_by(council, record, scheme, day), holdings, post)
  name_finds_holdings(council, record, scheme.posts, post.name, day)
  if scheme.posts.first_where(each => is_same_post(post, each)) is some(same) {
    prove holdings_of(council, record, same, day)
        .map(each => Holding { ..each, allowance: post.allowance })
      == holdings_of(council, record, post, day)
  }
}

// A roster under another scheme with the same posts is the one that the appointments would give.
pub proof fn scheme_keeps_holders(
  council: Council,
  record: [Appointment],
  one: Scheme,
  other: Scheme,
  day: Int,
) {
  require are_same_posts(council.scheme.posts, one.posts),
    are_same_posts(council.scheme.posts, other.posts)
  claim places_under(places_by(council, record, one, day), other)
    == places_by(council, record, other, day)

  prove every post in other.posts {
    holdings_at(places_by(council, record, one, day), post)
      == holdings_of(council, record, post, day)
  } by {
    same_post_same_holders(council, record, one, post, day)
  }
}
