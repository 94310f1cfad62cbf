fn divided(coins: Int, points: [Int]) -> List<Int>? { apportion(coins, points.map(nat)) }

test "spare coins go to the largest remainders, and then to the earliest" {
  expect divided(10, [1, 2, 4]) == [1, 3, 6]
  expect divided(101, [0, 1, 1, 1]) == [0, 34, 34, 33]
}

test "coins need somebody to go to" {
  expect divided(1, [0, 0]) is none
  expect divided(1, []) is none
  expect divided(0, [0, 0]) == [0, 0]
}

test "the largest amount is divided by points that don't fit in an Int" {
  huge = nat(3).pow(200)
  expect apportion(Int.max_value(), [huge, nat(1), huge]) == [1 << 62, 0, (1 << 62) - 1]
}

type Coins = Decimal(0)

test "agrees with std on small points" (coins: u32, points: List<u8>) {
  weights = points.map(each => Int(each)) + [1]
  expect divided(coins, weights)
    == Coins.units(coins).split_by_weights(weights).map(shares => shares.map(share => share.units))
}
