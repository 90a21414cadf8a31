// Works out a day's roster again under another scheme, for a member who declines an amendment.
part proofs/repricing

import ./amendments { are_same_posts, has_distinct_names, is_same_post }
import ./council { Appointment, Council, Post, Scheme }
import ./holdings { holdings_of, places_by }
import ./places { Holding, Place, Roster, places_of }

// The holdings of this post among a day's places, at the post's allowance.
spec fn holdings_at(places: [Place], post: Post) -> [Holding] {
  places
    .filter(place => place.holding.post == post.name)
    .map(place => Holding { ..place.holding, allowance: post.allowance })
}

pub spec fn places_under(places: [Place], scheme: Scheme) -> [Place] {
  places_of(scheme.posts.flat_map(post => holdings_at(places, post)), scheme.cap)
}

// Who would be paid what if this roster's day had another scheme. No amendment changes who fills a
// post, so this spares a second search of the appointments.
pub fn roster_under(roster: Roster, scheme: Scheme) -> Roster {
  claim result.places == places_under(roster.places, scheme)

  var holdings = List<Holding>()
  for at, post in scheme.posts {
    invariant holdings == scheme.posts[..at].flat_map(each => holdings_at(roster.places, each))

    spec earlier = holdings
    for seen, place in roster.places {
      invariant holdings == earlier + holdings_at(roster.places[..seen], post)

      if place.holding.post == post.name {
        holdings.push(Holding { ..place.holding, allowance: post.allowance })
      }
    }
  }

  places.fill_places(holdings, scheme.cap)
}
