// Turns exact proportions into whole coins, by the largest remainder method.
//
// std's `split_by_weights` does the same for weights that fit in an Int. Points for a meal with
// many changes of staff don't.
import big { Nat }

pub fn nat(number: Int) -> Nat {
  require number >= 0

  claim result.value() == number

  Nat.from_u64(u64(number))
}

// Divides the coins in proportion to the points. Returns none if there are coins to give and nobody
// has any points. Each share is rounded down, and the coins that are left go to those who lost the
// most by that, or to the earlier of two who lost the same.
pub fn apportion(coins: Int, points: [Nat]) -> List<Int>? {
  require coins >= 0

  claim never panics except ["deep recursion"]
  claim terminates

  spec all_points = points.sum(each => each.value())
  claim (result is none) == (coins > 0 and every each in points { each.value() == 0 })
  claim if result is some(shares) {
    shares.size == points.size
      and shares.sum() == coins
      and every i, share in shares { share >= 0 and (share == 0 or points[i].value() > 0) }
  }

  // Each share is less than a coin away from the exact one.
  claim if result is some(shares) {
    every i, share in shares { is_near(share, coins, points[i].value(), all_points) }
  }

  // Nobody is passed over for a spare coin.
  claim if result is some(shares) {
    are_in_turn(shares.size, all_points, i => gain(shares[i], coins, points[i].value(), all_points))
  }

  whole = total(points)
  if whole.is_zero() {
    return if coins == 0 { List.filled(points.size, 0) } else { none }
  }

  var shares = List<Int>(), losses = List<Nat>()
  for at, each in points {
    invariant shares.sum() * all_points + losses.sum(loss => loss.value())
      == coins * points[..at].sum(earlier => earlier.value())

    exact = nat(coins).mul(each).div_rem(whole) else panic("the whole isn't 0")

    // Nobody has more than all the points, so nobody gets more than all the coins.
    prove each.value() <= all_points
    prove exact.quotient.value() <= coins
    shares.push(Int(exact.quotient.to_u64() else panic("a share is at most all the coins")))
    losses.push(exact.remainder)
  }

  prove shares.sum() <= coins
  var left = coins - shares.sum()
  while left > 0 {
    invariant shares.size == points.size and losses.size == points.size
    invariant left >= 0 and shares.sum() + left == coins
    invariant losses.sum(loss => loss.value()) >= left * all_points
    invariant every i, share in shares {
      spec excess = share * all_points - coins * points[i].value()
      share >= 0
        and -all_points < excess < all_points
        and losses[i].value() == max(-excess, 0)
        and (share == 0 or points[i].value() > 0)
    }

    invariant are_in_turn(
      shares.size,
      all_points,
      i => gain(shares[i], coins, points[i].value(), all_points),
    )

    next = find_largest(losses)
    shares[next] += 1
    losses[next] = Nat.zero()
    left -= 1
  }

  shares
}

// The share is less than a coin away from `coins * own / all`, taken as an exact fraction.
pub spec fn is_near(share: Int, coins: Int, own: Int, all: Int) -> Bool {
  opaque

  if all == 0 { share == 0 } else { (share - 1) * all < coins * own < (share + 1) * all }
}

// What rounding added to a share, in units of which `all` make a coin.
pub spec fn gain(share: Int, coins: Int, own: Int, all: Int) -> Int { share * all - coins * own }

// Rounding puts nobody more than a coin ahead of anybody else. A whole coin is a tie, which only
// the earlier of the two may win. So the spare coins went to those who would have lost the most.
pub spec fn are_in_turn(count: Int, coin: Int, gain_at: fn(Int) -> Int) -> Bool {
  coin == 0 or every later in 0..count {
    every earlier in 0..later { -coin < gain_at(earlier) - gain_at(later) <= coin }
  }
}

fn total(numbers: [Nat]) -> Nat {
  claim result.value() == numbers.sum(number => number.value())

  var sum = Nat.zero()
  for number in numbers { sum = sum.add(number) }
  sum
}

// Returns the position of the largest number, or of the first if several are equal.
fn find_largest(numbers: [Nat]) -> Size {
  require numbers.size > 0

  claim result < numbers.size
  claim every number in numbers { number.value() <= numbers[result].value() }
  claim every i in 0..result { numbers[i].value() < numbers[result].value() }

  var largest: Size = 0
  for at, number in numbers {
    if number.compare(numbers[largest]) > 0 { largest = at }
  }

  largest
}
