import ./helpers { span, waiter, worker }
import ./records { Role }

fn lunch(take staff: List<Person>, tip: Amount) -> Day {
  meal = Table { name: "1", section: "terrace", seated: span(780, 900), tip }
  Day { opening: 720, prep_percent: 0, staff, tables: [meal] }
}

fn floor_shares(day: Day) -> List<Soles> { share_tips(day)[0].map(share => share.floor) }

test "a handover divides the tip by time" {
  day = lunch([worker("Ana", waiter, 700, 870), worker("Beto", waiter, 870, 999)], 60)
  expect share_tips(day) == [[Share { minutes: 90, floor: 45 }, Share { minutes: 30, floor: 15 }]]
}

test "those on duty together divide it by weight" {
  runner = Role { weight: 1.5 }
  day = lunch([worker("Ana", waiter, 700, 999), worker("Beto", runner, 840, 999)], 60)
  expect floor_shares(day) == [50, 10]
}

test "leaving as the table is seated, or arriving as it closes, earns nothing" {
  staff = [
    worker("Ana", waiter, 700, 780),
    worker("Beto", waiter, 900, 999),
    worker("Ciro", waiter, 899, 900),
  ]
  expect floor_shares(lunch(staff, 0.01)) == [0, 0, 0.01]
}

test "a tip is rounded once, and not at each cut" {
  // Ana and Beto serve together, and take their breaks together every other minute.
  breaks = List.filled_by(60, i => span(780 + 2 * i, 781 + 2 * i))
  both = ["Ana", "Beto"].map(name => Person { ..worker(name, waiter, 700, 999), breaks })
  expect floor_shares(lunch(both, 0.60)) == [0.30, 0.30]
}

test "a tip with nobody on duty is refused, unless there's nothing to share" {
  staff = [worker("Ana", waiter, 700, 780)]
  expect share_tips(lunch(staff, 5)) fails NobodyOnDuty { .. }
  expect floor_shares(lunch(staff, 0)) == [0]
}
