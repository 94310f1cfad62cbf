import ./src/helpers { cook, span, waiter }

// Rosa cooks until minute 10, and then waits on the terrace and later the hall.
fn rosa() -> Person {
  Person {
    name: "Rosa",
    shifts: [
      Shift { role: waiter, during: span(10, 40) },
      Shift { role: cook, during: span(5, 10) },
    ],
    assignments: [
      Assignment { section: "terrace", during: span(12, 30) },
      Assignment { section: "hall", during: span(25, 60) },
    ],
    breaks: [span(6, 7), span(20, 22)],
  }
}

fn minutes_with(work: Work, weight: Weight) -> List<Int> {
  List.filled_by(70, minute => minute).filter(minute => rosa().weight_at(work, minute) == weight)
}

test "a waiter counts in an assigned section, apart from breaks" {
  expect minutes_with(:floor("terrace"), 3)
    == [12, 13, 14, 15, 16, 17, 18, 19, 22, 23, 24, 25, 26, 27, 28, 29]
}

test "an assignment that outlasts the shift counts only until the shift ends" {
  expect rosa().weight_at(:floor("hall"), each(25..40)) == 3
  expect rosa().weight_at(:floor("hall"), 40) == 0
}

test "a role for all sections needs no assignment" {
  expect minutes_with(:floor("bar"), 1) == [5, 7, 8, 9]
}

test "preparation has its own weight" {
  expect minutes_with(:prep, 2) == [5, 7, 8, 9]
  expect minutes_with(:prep, 0).size == 66
}

test "adjoining shifts don't overlap, and those that share a minute do" {
  first = Shift { role: waiter, during: span(10, 20) }
  expect not has_overlap([first, Shift { role: cook, during: span(20, 30) }])
  expect has_overlap([first, Shift { role: cook, during: span(19, 30) }])
  expect has_overlap([first, Shift { role: cook, during: span(0, 5) }, first])
}
