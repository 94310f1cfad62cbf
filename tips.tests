import ./src/helpers { cook, span, waiter, worker }
import ./records { Role }

fn lunch(take staff: List<Person>, tip: Amount) -> Day {
  meal = Table { name: "1", section: "terrace", seated: span(780, 900), tip }
  Day { opening: 720, prep_percent: 10, staff, tables: [meal] }
}

fn floor_shares(day: Day) -> List<Soles> { share_tips(day)[0].map(share => share.floor) }

fn prep_shares(day: Day) -> List<Soles> { share_tips(day)[0].map(share => share.prep) }

test "a handover divides the tip by time" {
  day = lunch([worker("Ana", waiter, 700, 870), worker("Beto", waiter, 870, 999)], 60)
  expect share_tips(day)
    == [[Share { minutes: 90, floor: 45, prep: 0 }, Share { minutes: 30, floor: 15, prep: 0 }]]
}

test "those on duty together divide it by weight" {
  runner = Role { weight: 1.5 }
  day = lunch([worker("Ana", waiter, 700, 999), worker("Beto", runner, 840, 999)], 60)
  expect floor_shares(day) == [50, 10]
}

test "leaving as the table is seated, or arriving as it closes, earns nothing" {
  staff = [
    worker("Ana", waiter, 700, 780),
    worker("Beto", waiter, 900, 999),
    worker("Ciro", waiter, 899, 900),
  ]
  expect floor_shares(lunch(staff, 0.01)) == [0, 0, 0.01]
}

test "a tip is rounded once, and not at each cut" {
  // Ana and Beto serve together, and take their breaks together every other minute.
  breaks = List.filled_by(60, i => span(780 + 2 * i, 781 + 2 * i))
  both = ["Ana", "Beto"].map(name => Person { ..worker(name, waiter, 700, 999), breaks })
  expect floor_shares(lunch(both, 0.60)) == [0.30, 0.30]
}

test "a tip with nobody on duty is refused, unless there's nothing to share" {
  staff = [worker("Ana", waiter, 700, 780)]
  expect share_tips(lunch(staff, 5)) fails NobodyOnDuty { .. }
  expect floor_shares(lunch(staff, 0)) == [0]
}

test "the cooks divide their portion by their time before opening, less breaks" {
  day = lunch(
    [
      worker("Ana", waiter, 600, 999),
      Person { ..worker("Rosa", cook, 480, 700), breaks: [span(500, 540)] },
      worker("Tito", cook, 660, 999),
      worker("Ugo", cook, 720, 780),
    ],
    80,
  )
  expect prep_shares(day) == [0, 6, 2, 0]
  expect floor_shares(day) == [54, 0, 18, 0]
}

test "the cooks' portion is rounded to the nearest céntimo" {
  staff = [worker("Ana", waiter, 700, 999), worker("Rosa", cook, 480, 700)]
  expect prep_shares(lunch(staff, 0.14)) == [0, 0.01]
  expect prep_shares(lunch(staff, 0.15)) == [0, 0.02]
}

test "if nobody prepared, the floor gets the whole tip" {
  staff = [worker("Tito", cook, 720, 999)]
  expect floor_shares(lunch(staff, 10)) == [10]
  expect floor_shares(Day { ..lunch([worker("Rosa", cook, 0, 999)], 10), opening: 0 }) == [10]
}

test "the cooks don't get the floor's part of a table that nobody served" {
  day = lunch([worker("Rosa", cook, 480, 700)], 10)
  expect share_tips(day) fails NobodyOnDuty { .. }
  expect prep_shares(Day { ..day, prep_percent: 100 }) == [10]
}

test "splitting a shift at any minute changes no share" {
  ana = worker("Ana", cook, 700, 860)
  others = [worker("Beto", waiter, 790, 999), worker("Rosa", cook, 480, 831)]
  minute = each(701..860)
  shifts = [
    Shift { role: cook, during: span(minute, 860) },
    Shift { role: cook, during: span(700, minute) },
  ]
  expect share_tips(lunch([Person { ..ana, shifts }] + others, 10.01))
    == share_tips(lunch([ana] + others, 10.01))
}
