import ./helpers { cook, span, waiter, worker }
import ../records { Shift }

test "a meal is cut at a break and at a handover" {
  ana = Person { ..worker("Ana", waiter, 0, 60), breaks: [span(40, 45)] }
  expect cut([ana, worker("Beto", waiter, 60, 200)], :floor("terrace"), span(30, 90)) == [
    Stretch { during: span(30, 40), crew: [3, 0] },
    Stretch { during: span(40, 45), crew: [0, 0] },
    Stretch { during: span(45, 60), crew: [3, 0] },
    Stretch { during: span(60, 90), crew: [0, 3] },
  ]
}

test "two adjoining shifts make a cut only if the weight changes" {
  ana = Person {
    ..worker("Ana", waiter, 0, 1),
    shifts: [
      Shift { role: waiter, during: span(0, 10) },
      Shift { role: waiter, during: span(10, 20) },
      Shift { role: cook, during: span(20, 30) },
    ],
  }

  expect cut([ana], :floor("terrace"), span(0, 30))
    == [Stretch { during: span(0, 20), crew: [3] }, Stretch { during: span(20, 30), crew: [1] }]
}

test "a change in another section makes no cut" {
  expect cut([worker("Ana", waiter, 0, 60)], :floor("hall"), span(30, 90))
    == [Stretch { during: span(30, 90), crew: [0] }]
}
