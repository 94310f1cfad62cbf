import ./src/helpers { cook, span, waiter, worker }

fn two_lunches(first_tip: Amount, second_tip: Amount) -> Day {
  Day {
    opening: 720,
    prep_percent: 10,
    staff: [
      worker("Ana", waiter, 700, 840),
      worker("Beto", waiter, 840, 999),
      worker("Rosa", cook, 480, 720),
      Person { name: "Ciro", shifts: [] },
    ],
    tables: [
      Table { name: "1", section: "terrace", seated: span(780, 900), tip: first_tip },
      Table { name: "2", section: "terrace", seated: span(840, 900), tip: second_tip },
    ],
  }
}

fn summary(statement: Statement) -> Text {
  tables = statement.lines.map(line => line.meal.name).join("+")
  "{statement.person} {statement.total} from {tables}"
}

test "each person's statement lists the tables that they had a part in" {
  expect statements(two_lunches(40, 10)).map(summary)
    == ["Ana 18.00 from 1", "Beto 27.00 from 1+2", "Rosa 5.00 from 1+2", "Ciro 0.00 from "]
}

test "a table that left no tip is listed for those who served it" {
  expect statements(two_lunches(40, 0)).map(summary)
    == ["Ana 18.00 from 1", "Beto 18.00 from 1+2", "Rosa 4.00 from 1", "Ciro 0.00 from "]
}

test "tips are shared up to the largest total that fits" {
  most = Soles.units(Int.max_value())
  expect statements(two_lunches(most - 1, 1)).sum(statement => statement.total) == most
  expect statements(two_lunches(most, 0.01)) fails TooMuchInTips {}
}
