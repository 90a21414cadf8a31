// Explains the gap between what was paid and what's due, by dividing it among the corrections that
// opened it.
import ./money { Amount, Money }

// The part of the gap that one correction caused, at this step of a route.
pub data Share { step: Size, amount: Money }

// `unexplained` is the part that was wrong by every version of the record.
pub data Explanation { shares: List<Share>, unexplained: Money }

// Whether `part` is in the same direction as `whole`, and no larger.
pub spec fn is_part_of(part: Int, whole: Int) -> Bool { 0 <= part <= whole or whole <= part <= 0 }

// How much of the gap from what was paid is there by every one of these dues.
pub spec fn lasting_gap(paid: Int, dues: [Int]) -> Int {
  claim every due in dues { is_part_of(result, due - paid) }
  claim result == 0 or any due in dues { result == due - paid }
  claim if result == 0 and dues.size > 0 {
    dues.any(due => due <= paid) and dues.any(due => due >= paid)
  }

  last = dues.last() else return 0
  if dues.size == 1 { return last - paid }
  others = lasting_gap(paid, dues[..dues.size - 1])
  max(min(others, last - paid), 0) + min(max(others, last - paid), 0)
}

// `dues` is what was due before the step `first_step`, and then after that and each later one.
//
// It walks back from the last due toward what was paid, and blames each correction whose
// undoing comes closer than any so far. So a change that was later reversed isn't listed, and nor
// is one that payroll has already caught up with.
pub fn explain(paid: Amount, dues: [Amount], first_step: Size = 0) -> Explanation {
  require dues.size > 0
  spec gap = dues[dues.size - 1].units - paid.units
  claim result.shares.sum(share => share.amount.units) + result.unexplained.units == gap
  claim every share in result.shares { share.amount != 0 and is_part_of(share.amount.units, gap) }

  // A correction is blamed for no more than it moved the member's pay, and in that direction.
  claim every share in result.shares {
    at = share.step - first_step
    0 <= at < dues.size - 1 and is_part_of(share.amount.units, dues[at + 1].units - dues[at].units)
  }

  claim every j, share in result.shares {
    every i in 0..j { result.shares[i].step < share.step }
  }

  // None is blamed that came before a version that fits what was paid.
  claim every share in result.shares {
    every i in share.step - first_step + 1..dues.size { dues[i] != paid }
  }

  claim every due in dues { is_part_of(result.unexplained.units, due.units - paid.units) }
  claim result.unexplained.units == lasting_gap(paid.units, dues.map(due => due.units))

  var shares = List<Share>(), level = dues[dues.size - 1]
  for at in reverse 0..dues.size - 1 {
    // `level` is the closest that any later version comes to what was paid, without passing it.
    invariant every i in at..dues.size {
      is_part_of(level.units - paid.units, dues[i].units - paid.units)
    }

    invariant every j, share in shares {
      first_step + at <= share.step and every i in 0..j { shares[i].step < share.step }
    }

    closer = dues[at].clamp(min(paid, level), max(paid, level))
    if closer != level {
      shares.insert(0, Share { step: first_step + at, amount: level - closer })
    }

    level = closer
  }

  prove is_part_of(lasting_gap(paid.units, dues.map(due => due.units)), level.units - paid.units)
  Explanation { shares, unexplained: level - paid }
}
