// Finds the version of the record whose due comes closest to what a member was paid for a month.
//
// The method is to work out their due by every version, and take the best.
import time { YearMonth }
import ./clashes { has_shared_post }
import ./corrections { record_after }
import ./council { Council }
import ./dues { Dues, are_remembered }
import ./money { Amount, Money }
import ./pay { due_by }
import ./payments { paid_to }
import ./plans { Plan, is_plan }

// How far what the record made due, after `count` corrections, is from what the member was paid.
pub spec fn miss_after(council: Council, member: Str, month: YearMonth, count: Int) -> Int {
  (
    due_by(council, record_after(council, count), member, month)
      - paid_to(council.payments, member, month)
  ).abs()
}

// Whether the version after `count` corrections comes closer to what was paid than the `other`. Of
// two that come as close, one with no shared post is the likelier, or else the later.
pub spec fn is_as_likely(
  council: Council,
  member: Str,
  month: YearMonth,
  count: Int,
  other: Int,
) -> Bool {
  miss = miss_after(council, member, month, count)
  other_miss = miss_after(council, member, month, other)
  if miss != other_miss { return miss < other_miss }

  is_shared = has_shared_post(record_after(council, count))
  if is_shared != has_shared_post(record_after(council, other)) { return not is_shared }

  count >= other
}

// What a member was due by one version of the record, and whether that has a shared post.
data VersionDue { due: Amount, has_shared_post: Bool }

spec fn is_version_due(
  council: Council,
  member: Str,
  month: YearMonth,
  count: Int,
  version: VersionDue,
) -> Bool {
  version.due.units == due_by(council, record_after(council, count), member, month)
    and version.has_shared_post == has_shared_post(record_after(council, count))
}

// The version that fits what the member was paid, or that comes closest, as a count of corrections.
pub fn closest_version(
  council: Council,
  plan: Plan,
  edit dues: Dues,
  seat: Int,
  paid: Amount,
) -> Int {
  proved require is_plan(council, plan) and are_remembered(council, dues.month, dues)
  proved require 0 <= seat < council.members.size
  spec member = council.members[seat]
  proved require paid.units == paid_to(council.payments, member, dues.month)
  claim are_remembered(council, old dues.month, dues) and 0 <= result <= council.corrections.size
  claim every other in 0..=council.corrections.size {
    is_as_likely(council, member, dues.month, result, other)
  }

  if latest_exact_fit(council, plan, edit dues, seat, paid) is some(count) { return count }
  latest_closest(paid, due_by_version(council, plan, edit dues, seat))
}

// The position of the version that a payment is taken to have followed. Of those that fit it, or
// that come closest, it's the last with no shared post, or else the last.
fn latest_closest(paid: Amount, versions: [VersionDue]) -> Int {
  require versions.size > 0
  claim 0 <= result < versions.size
  spec best = (versions[result].due.units - paid.units).abs()
  claim every i, other in versions {
    miss = (other.due.units - paid.units).abs()
    if miss != best {
      best < miss
    } else if other.has_shared_post != versions[result].has_shared_post {
      other.has_shared_post
    } else {
      i <= result
    }
  }

  var closest = 0
  for at, version in versions {
    if version.rank(paid) <= versions[closest].rank(paid) { closest = at }
  }

  closest
}

fn VersionDue.rank(self, paid: Amount) -> (Money, Bool) { ((@due - paid).abs(), @has_shared_post) }

fn due_by_version(council: Council, plan: Plan, edit dues: Dues, seat: Int) -> List<VersionDue> {
  proved require is_plan(council, plan) and are_remembered(council, dues.month, dues)
  proved require 0 <= seat < council.members.size
  spec member = council.members[seat]
  claim are_remembered(council, old dues.month, dues)
  claim result.size == council.corrections.size + 1 and every count, version in result {
    is_version_due(council, member, dues.month, count, version)
  }

  var versions = List<VersionDue>()
  for count, route in plan.routes {
    invariant are_remembered(council, old dues.month, dues) and versions.size == count

    // Shortcut: a correction that doesn't reach the month leaves the due as it was.
    due = if count > 0 and plan.pays_as_next(council, count - 1, dues.month) {
      versions[count - 1].due
    } else {
      dues.by_version(council, plan, count, seat)
    }

    versions.push(VersionDue { due, has_shared_post: route.has_shared_post })
  }

  versions
}

// Shortcut: most payments are just what some version with no shared post made due. Nothing beats
// the latest of those, so a search from the end can stop there, and needn't work out the rest.
fn latest_exact_fit(
  council: Council,
  plan: Plan,
  edit dues: Dues,
  seat: Int,
  paid: Amount,
) -> Int? {
  proved require is_plan(council, plan) and are_remembered(council, dues.month, dues)
  proved require 0 <= seat < council.members.size
  spec member = council.members[seat]
  proved require paid.units == paid_to(council.payments, member, dues.month)
  claim are_remembered(council, old dues.month, dues)
  claim if result is some(count) {
    0 <= count <= council.corrections.size and every other in 0..=council.corrections.size {
      is_as_likely(council, member, dues.month, count, other)
    }
  }

  var is_miss = false  // The version that was just passed is known not to fit.
  for count, route in reverse plan.routes {
    invariant if is_miss {
      count <= council.corrections.size and miss_after(council, member, dues.month, count) != 0
    }

    invariant every later in count..plan.routes.size {
      has_shared_post(record_after(council, later))
        or miss_after(council, member, dues.month, later) != 0
    }

    is_miss = is_miss and plan.pays_as_next(council, count, dues.month)
    if is_miss or route.has_shared_post { continue }
    if dues.by_version(council, plan, count, seat) == paid { return count }
    is_miss = true
  }

  none
}
