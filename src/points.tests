import ./helpers { span }
import ../records { Hundredths }
import ./rounding { apportion }

fn stretch(from: Int, to: Int, take crew: Crew) -> Stretch {
  Stretch { during: span(from, to), crew }
}

test "a minute is worth the same however many share it" {
  stretches = [stretch(0, 30, [3, 0]), stretch(30, 60, [3, 1])]
  expect apportion(800, floor_points(stretches, 2)) == [700, 100]
}

test "a minute with nobody on duty is worth nothing" {
  stretches = [stretch(0, 10, [1, 0]), stretch(10, 50, [0, 0]), stretch(50, 80, [0, 9])]
  expect apportion(400, floor_points(stretches, 2)) == [100, 300]
}

test "the largest weights don't overflow" {
  most = Hundredths.units(Int.max_value())
  expect apportion(100, floor_points([stretch(0, 2880, [most, most])], 2)) == [50, 50]
}
