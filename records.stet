// What the manager records about one day, and what that says about who was on duty when.
pub module

pub type Soles = Decimal(2)
pub type Amount = Soles where it >= 0

pub type Hundredths = Decimal(2)
pub type Weight = Hundredths where it >= 0
pub type Percent = Hundredths where 0 <= it <= 100

// Service may run on past midnight, through the following day.
pub const end_of_day = 48 * 60

// Minutes since the midnight that began the day.
pub type Minute = Int where 0 <= it <= end_of_day

// A stretch of time that includes `from` and not `to`, so adjoining spans share no minute.
pub data Span { from: Minute, to: Minute } where from < to

pub fn Span.minutes(self) -> Minute { @to - @from }

pub fn Span.has(self, minute: Minute) -> Bool { @from <= minute < @to }

pub fn Span.overlaps(self, other: Span) -> Bool {
  // They share a minute. If adjoining spans overlapped too, no shift could be split.
  claim result == any minute in @from..@to { other.has(minute) }

  // If they share any minute, they share the later of their first ones.
  prove if @from < other.to and other.from < @to { other.has(max(@from, other.from)) }
  @from < other.to and other.from < @to
}

pub data Role {
  weight: Weight,              // for time on duty while a table is seated
  prep_weight: Weight = 0,     // for time on duty before the restaurant opens
  all_sections: Bool = false,  // serves every table, and so needs no assignment
}

pub data Shift { role: Role, during: Span }
pub data Assignment { section: Text, during: Span }

// Overlapping shifts would leave the person's role in doubt. Assignments and breaks may overlap.
pub data Person {
  name: Text,
  shifts: List<Shift>,
  assignments: List<Assignment> = [],
  breaks: List<Span> = [],
} where not has_overlap(shifts)

pub fn has_overlap(shifts: [Shift]) -> Bool {
  claim result == any j in 0..shifts.size {
    any i in 0..j { shifts[i].during.overlaps(shifts[j].during) }
  }

  for later, shift in shifts {
    if shifts[..later].any(earlier => earlier.during.overlaps(shift.during)) { return true }
  }

  false
}

// One party's meal. A table that's seated twice in a day has two of these.
pub data Table { name: Text, section: Text, seated: Span, tip: Amount }

pub data Day {
  opening: Minute,        // when the restaurant opened, and preparation ended
  prep_percent: Percent,  // the cooks' portion of each tip
  staff: List<Person>,
  tables: List<Table>,
}

// The two kinds of work that earn a share.
pub type Work = floor(section: Text) | prep

// Returns none if the person has no shift at that minute.
pub fn Person.role_at(self, minute: Minute) -> Role? {
  @shifts.first_where(shift => shift.during.has(minute))?.role
}

// How much the person counts toward some work during one minute. It's 0 if they're off duty.
pub fn Person.weight_at(self, work: Work, minute: Minute) -> Weight {
  // Nobody counts outside their shifts, and nobody who is at work is overlooked.
  claim result == 0 or any shift in @shifts { shift.during.from <= minute < shift.during.to }
  claim every shift in @shifts {
    if shift.during.from <= minute < shift.during.to {
      result == @weight_due(shift.role, work, minute)
    }
  }

  role = @role_at(minute) else return 0
  if @breaks.any(pause => pause.has(minute)) { return 0 }
  match work {
    :floor(section) if role.all_sections or @is_assigned(section, minute) => role.weight
    :floor(_) => 0
    :prep => role.prep_weight
  }
}

fn Person.is_assigned(self, section: Str, minute: Minute) -> Bool {
  @assignments.any(each => each.during.has(minute) and each.section == section)
}

// What a minute in this role should count for: nothing on a break, or in somebody else's section.
pub spec fn Person.weight_due(self, role: Role, work: Work, minute: Minute) -> Weight {
  if any pause in @breaks { pause.from <= minute < pause.to } { return 0 }
  :floor(section) = work else return role.prep_weight
  has_section = any assigned in @assignments {
    assigned.section == section and assigned.during.from <= minute < assigned.during.to
  }

  if role.all_sections or has_section { role.weight } else { 0 }
}

// The person counted toward the work for at least a minute of the span.
pub spec fn Person.took_part(self, work: Work, span: Span) -> Bool {
  any minute in span.from..span.to { @weight_at(work, minute) > 0 }
}
