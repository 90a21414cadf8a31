// Decides which of the posts that are held on one day are paid.
import ./money { Amount }

// A post that a member holds on the day.
pub data Holding {
  member: Text,
  post: Text,
  appointment: Text,
  allowance: Amount,         // for a whole year
  is_acting: Bool = false,   // They cover it as a deputy, and `appointment` is to their own post.
  is_eligible: Bool = true,  // They meet the post's rule about party groups.
}

pub type Status =
  | paid
  | outside_cap     // It's the member's best-paid post, but earlier posts fill every place.
  | has_other_post  // The member has a better-paid post, or an earlier one that pays the same.
  | not_eligible
  | no_allowance

pub data Place { holding: Holding, status: Status }

// Every post that's held on the day, in the scheme's order. Only this module can make one.
pub type Roster { pub readonly cap: Size, pub readonly places: List<Place> }
  // Paid posts never outnumber the cap.
  claim @places.count(place => place.status == :paid) <= @cap
  // No member draws two allowances.
  claim every i in 0..@places.size {
    every j in 0..i {
      if @places[i].status == :paid and @places[j].status == :paid {
        @places[i].holding.member != @places[j].holding.member
      }
    }
  }

// Whether the holding at `at` is the best-paid that its member is eligible for. Of two that pay the
// same, the earlier is.
fn is_best_paid(holdings: [Holding], at: Int) -> Bool {
  require 0 <= at < holdings.size

  own = holdings[at]
  for index, other in holdings {
    is_better = other.allowance > own.allowance or (other.allowance == own.allowance and index < at)
    if is_better and other.is_eligible and other.member == own.member { return false }
  }

  true
}

// Whether the holding at `at` competes for a place.
spec fn is_candidate(holdings: [Holding], at: Int) -> Bool {
  own = holdings.get(at) else return false
  own.is_eligible and own.allowance > 0 and every i in 0..holdings.size {
    if holdings[i].member == own.member and holdings[i].is_eligible {
      holdings[i].allowance < own.allowance or (holdings[i].allowance == own.allowance and at <= i)
    }
  }
}

spec fn candidates_before(holdings: [Holding], at: Int) -> Int {
  range_list(0, at).count(i => is_candidate(holdings, i))
}

// The first `cap` candidates are paid.
spec fn status_of(holdings: [Holding], cap: Int, at: Int) -> Status {
  require 0 <= at < holdings.size

  if is_candidate(holdings, at) {
    if candidates_before(holdings, at) < cap { :paid } else { :outside_cap }
  } else if holdings[at].allowance == 0 {
    :no_allowance
  } else if holdings[at].is_eligible {
    :has_other_post
  } else {
    :not_eligible
  }
}

// Each of these holdings with its status.
pub spec fn places_of(holdings: [Holding], cap: Int) -> [Place] {
  claim result.size == holdings.size
  claim every i, place in result {
    place.holding == holdings[i] and place.status == status_of(holdings, cap, i)
  }

  range_list(0, holdings.size)
    .map(i => Place { holding: holdings[i], status: status_of(holdings, cap, i) })
}

// Gives the capped places to the members' best-paid posts. `holdings` is in the scheme's order.
pub fn fill_places(holdings: [Holding], cap: Size) -> Roster {
  claim result.cap == cap and result.places.size == holdings.size
  claim every i in 0..holdings.size { result.places[i].holding == holdings[i] }
  claim result.places == places_of(holdings, cap)

  // Each member's best-paid post is either paid or waiting for a place, and no other post is.
  claim every i in 0..holdings.size {
    (result.places[i].status is :paid | :outside_cap) == is_candidate(holdings, i)
  }

  // A post only waits if every place is filled, and no later post is paid ahead of it.
  claim every i in 0..holdings.size {
    if result.places[i].status == :outside_cap {
      result.places.count(place => place.status == :paid) == cap
        and every later in i..holdings.size { result.places[later].status != :paid }
    }
  }

  var places = List<Place>(), free = cap
  for at, holding in holdings {
    invariant places.size == at and places.count(place => place.status == :paid) == cap - free
    invariant cap - free == min(cap, candidates_before(holdings, at))
    invariant every i, place in places { place.status == status_of(holdings, cap, i) }

    status: Status = if holding.allowance == 0 {
      :no_allowance
    } else if not holding.is_eligible {
      :not_eligible
    } else if not is_best_paid(holdings, at) {
      :has_other_post
    } else if free == 0 {
      :outside_cap
    } else {
      :paid
    }

    if status == :paid { free -= 1 }
    places.push(Place { holding, status })
  }

  Roster { cap, places }
}

// The post that this member is paid for, if there is one.
pub fn Roster.paid_post(self, member: Str) -> read Holding? {
  claim every place in @places {
    if place.status == :paid and place.holding.member == member { result == place.holding }
  }

  claim if result is not none {
    @places.any(place => place.status == :paid and place.holding.member == member)
  }

  place = try @places.first_where(place => place.status == :paid and place.holding.member == member)
  place.holding
}
