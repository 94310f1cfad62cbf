import tips/records { Day, Person, Role, Shift, Span, Table }
import tips/statements { statements }

fn waiter(name: Text, from_hour: Int, to_hour: Int) -> Person {
  role = Role { weight: 1, all_sections: true }
  Person { name, shifts: [Shift { role, during: Span { from: from_hour * 60, to: to_hour * 60 } }] }
}

fn main() {
  lunch = Table { name: "7", section: "hall", seated: Span { from: 13 * 60, to: 16 * 60 }, tip: 50 }
  staff = [waiter("Ana", 11, 15), waiter("Beto", 15, 22)]
  for each in statements(Day { opening: 12 * 60, prep_percent: 0, staff, tables: [lunch] }) {
    Console.print("{each.person} {each.total}")  // Ana 33.33, and then Beto 16.67
  }
}
