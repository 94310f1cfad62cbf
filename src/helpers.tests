import ../records { Assignment, Minute, Person, Role, Shift, Span }

pub const waiter = Role { weight: 3 }
pub const cook = Role { weight: 1, prep_weight: 2, all_sections: true }

pub fn span(from: Minute, to: Minute) -> Span { Span { from, to } }

// Somebody who has one shift, and is assigned to the terrace all day.
pub fn worker(name: Str, role: Role, from: Minute, to: Minute) -> Person {
  Person {
    name,
    shifts: [Shift { role, during: span(from, to) }],
    assignments: [Assignment { section: "terrace", during: span(0, 48 * 60) }],
  }
}
