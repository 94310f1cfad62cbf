// Works out what each person earned, as whole numbers that are in the exact proportions. Nothing is
// rounded here, so a meal's cuts can't gain or lose anybody a coin.
import big { Nat }
import ./earnings { Worth }
import ./rounding { nat }
import ./stretches { Crew, Stretch }

pub spec fn crew_weight(crew: Crew) -> Int { crew.sum(weight => weight.units) }

// Every minute with somebody on duty is worth the same, and its crew divides it by their weights.
// A minute with nobody on duty is worth nothing.
pub fn floor_points(stretches: [Stretch], staff_size: Size) -> List<Nat> {
  require every stretch in stretches { stretch.crew.size == staff_size }

  claim result.size == staff_size
  claim any worth: Worth { are_floor_points(result, stretches, worth.points) }
  claim every person, points in result {
    (points.value() > 0) == any stretch in stretches { stretch.crew[person] > 0 }
  }

  worth = minute_worth(stretches)
  var points = List.filled(staff_size, Nat.zero())
  for at, stretch in stretches {
    invariant points.size == staff_size
    invariant every person in 0..staff_size {
      points[person].value() == stretches[..at].sum(done => earned(done, person, worth.value()))
    }

    invariant every person in 0..staff_size {
      (points[person].value() > 0) == any done in stretches[..at] { done.crew[person] > 0 }
    }

    weight = total_weight(stretch.crew)
    if weight.is_zero() { continue }
    rate = worth.div_rem(weight) else panic("the weight isn't 0")
    award(edit points, stretch, rate.quotient)
  }

  proof worth_exists(points, stretches, Worth { points: worth.value() })
  points
}

pub spec fn are_floor_points(points: [Nat], stretches: [Stretch], worth: Int) -> Bool {
  worth > 0
    and (every stretch in stretches { divides_evenly(stretch.crew, worth) })
    and every person, own in points {
      own.value() == stretches.sum(stretch => earned(stretch, person, worth))
    }
}

// Shows the prover which worth the claim's `any` means.
proof fn worth_exists(points: [Nat], stretches: [Stretch], found: Worth) {
  require are_floor_points(points, stretches, found.points)

  claim any worth: Worth { are_floor_points(points, stretches, worth.points) }
}

// Preparation earns by weight and time alone. It's all for the same tables, so a minute of it isn't
// worth more for being spent alone.
pub fn prep_points(stretches: [Stretch], staff_size: Size) -> List<Nat> {
  require every stretch in stretches { stretch.crew.size == staff_size }

  claim result.size == staff_size
  claim every person, points in result {
    points.value() == stretches.sum(stretch => weighted_minutes(stretch, person))
  }

  claim every person, points in result {
    (points.value() > 0) == any stretch in stretches { stretch.crew[person] > 0 }
  }

  var points = List.filled(staff_size, Nat.zero())
  for stretch in stretches { award(edit points, stretch, nat(1)) }

  points
}

pub spec fn weighted_minutes(stretch: Stretch, person: Int) -> Int {
  if not 0 <= person < stretch.crew.size { return 0 }
  (stretch.during.to - stretch.during.from) * stretch.crew[person].units
}

pub spec fn earned(stretch: Stretch, person: Int, minute_worth: Int) -> Int {
  weight = crew_weight(stretch.crew)
  if weight > 0 { minute_worth / weight * weighted_minutes(stretch, person) } else { 0 }
}

// Returns a number of points that each crew can divide among themselves with nothing left over.
fn minute_worth(stretches: [Stretch]) -> Nat {
  claim result.value() > 0
  claim every stretch in stretches { divides_evenly(stretch.crew, result.value()) }

  var worth = nat(1)
  for at, stretch in stretches {
    invariant worth.value() > 0
    invariant every done in stretches[..at] { divides_evenly(done.crew, worth.value()) }

    weight = total_weight(stretch.crew)
    if worth.div_rem(weight) is some(division) and not division.remainder.is_zero() {
      worth = worth.mul(weight)
    }
  }

  worth
}

spec fn divides_evenly(crew: Crew, points: Int) -> Bool {
  crew_weight(crew) == 0 or points % crew_weight(crew) == 0
}

fn total_weight(crew: Crew) -> Nat {
  claim result.value() == crew_weight(crew)

  var total = Nat.zero()
  for weight in crew {
    if weight > 0 { total = total.add(nat(weight.units)) }
  }

  total
}

// Gives each of the crew `rate` points a minute for each hundredth of their weight.
fn award(edit points: [Nat], stretch: Stretch, rate: Nat) {
  require points.size == stretch.crew.size

  claim every person, weight in stretch.crew {
    points[person].value()
      == (old points)[person].value() + rate.value() * stretch.during.minutes() * weight.units
  }

  stretch_rate = rate.mul(nat(stretch.during.minutes()))
  for person, weight in stretch.crew {
    if weight > 0 {
      points[person] = points[person].add(stretch_rate.mul(nat(weight.units)))
    }
  }
}
