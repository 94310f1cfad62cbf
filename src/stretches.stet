// Cuts a meal, or the morning's preparation, wherever the staff on duty change.
//
// The records are only read through `weight_at`, a minute at a time. So where one record ends and
// the next begins makes no difference, unless somebody's weight changes there.
import ../records { Minute, Person, Span, Weight, Work }

// Each person's weight, in the order of the staff list.
pub type Crew = List<Weight>

// A time during which the crew didn't change.
pub data Stretch { during: Span, crew: Crew }

pub fn cut(staff: [Person], work: Work, span: Span) -> List<Stretch> {
  // The stretches follow one another from the span's start to its end, and each is a real change.
  claim result.size > 0
  claim result[0].during.from == span.from and result[result.size - 1].during.to == span.to
  claim every i in 1..result.size {
    result[i - 1].during.to == result[i].during.from and result[i - 1].crew != result[i].crew
  }

  claim every stretch in result {
    span.from <= stretch.during.from and stretch.during.to <= span.to
  }

  // A stretch's crew is right for every minute of it.
  claim every stretch in result { stretch.crew.size == staff.size }
  claim every stretch in result {
    every minute in stretch.during.from..stretch.during.to {
      every i, person in staff { stretch.crew[i] == person.weight_at(work, minute) }
    }
  }

  claim is_cut_of(result, staff, work, span)

  // Somebody counts in a stretch just if they were on duty at some time in the span.
  claim every i, person in staff {
    result.any(stretch => stretch.crew[i] > 0) == person.took_part(work, span)
  }

  crews = crews_by_minute(staff, work, span)
  stretches = join_equal(span, crews)
  prove every i, person in staff {
    every stretch in stretches {
      stretch.crew[i] == person.weight_at(work, stretch.during.from)
    }
  }

  stretches
}

fn crews_by_minute(staff: [Person], work: Work, span: Span) -> List<Crew> {
  claim result.size == span.minutes()
  claim every offset, crew in result {
    crew.size == staff.size
      and every i, person in staff { crew[i] == person.weight_at(work, span.from + offset) }
  }

  var crews = List<Crew>()
  for minute in span.from..span.to {
    crews.push(staff.map(person => person.weight_at(work, minute)))
  }

  crews
}

// Joins each run of minutes that have the same crew.
fn join_equal(span: Span, crews: [Crew]) -> List<Stretch> {
  require crews.size == span.minutes()

  claim result.size > 0
  claim result[0].during.from == span.from and result[result.size - 1].during.to == span.to
  claim every i in 1..result.size {
    result[i - 1].during.to == result[i].during.from and result[i - 1].crew != result[i].crew
  }

  claim every stretch in result { is_run(stretch, span, crews) }
  claim every minute in span.from..span.to {
    any stretch in result { stretch.during.has(minute) }
  }

  var stretches = List<Stretch>(), from = span.from
  for minute in span.from..span.to {
    // The finished stretches reach to `from`, and the last of them has another crew than this run.
    invariant if stretches.last() is some(last) {
      stretches[0].during.from == span.from
        and last.during.to == from
        and (minute == span.to or last.crew != crews[minute - span.from])
    } else {
      from == span.from
    }

    crew = crews[minute - span.from]
    next = minute + 1
    if next == span.to or crews[next - span.from] != crew {
      stretches.push(Stretch { during: Span { from, to: next }, crew })
      from = next
    }
  }

  stretches
}

spec fn is_run(stretch: Stretch, span: Span, crews: [Crew]) -> Bool {
  crews.size == span.to - span.from
    and span.from <= stretch.during.from
    and stretch.during.to <= span.to
    and stretch.crew == crews[stretch.during.from - span.from]
    and every minute in stretch.during.from..stretch.during.to {
      stretch.crew == crews[minute - span.from]
    }
}

// The stretches cover the span, and each has the crew that the records give for its minutes.
pub spec fn is_cut_of(stretches: [Stretch], staff: [Person], work: Work, span: Span) -> Bool {
  follow_on(stretches, span)
    and (every minute in span.from..span.to {
      any stretch in stretches { stretch.during.has(minute) }
    })
    and every stretch in stretches {
      stretch.crew.size == staff.size and every minute in stretch.during.from..stretch.during.to {
        every i, person in staff { stretch.crew[i] == person.weight_at(work, minute) }
      }
    }
}

spec fn follow_on(stretches: [Stretch], span: Span) -> Bool {
  stretches.size > 0
    and stretches[0].during.from == span.from
    and stretches[stretches.size - 1].during.to == span.to
    and every i in 1..stretches.size { stretches[i - 1].during.to == stretches[i].during.from }
}

// What doesn't change during a stretch adds up to the same by stretches as it does by minutes.
pub proof fn sum_by_stretches(
  stretches: [Stretch],
  span: Span,
  per_minute: fn(Int) -> Int,
  per_stretch: fn(Stretch) -> Int,
) {
  require follow_on(stretches, span)
  require every stretch in stretches {
    every minute in stretch.during.from..stretch.during.to {
      per_minute(minute) == per_minute(stretch.during.from)
    }
  }

  require every stretch in stretches {
    per_stretch(stretch)
      == (stretch.during.to - stretch.during.from) * per_minute(stretch.during.from)
  }

  decreases stretches.size

  claim stretches.sum(per_stretch) == range_list(span.from, span.to).sum(per_minute)

  last = stretches[stretches.size - 1].during
  if stretches.size > 1 {
    earlier = Span { from: span.from, to: last.from }
    sum_by_stretches(stretches[..stretches.size - 1], earlier, per_minute, per_stretch)
  }

  add_steady_minutes(span.from, last.from, last.to, per_minute)
}

proof fn add_steady_minutes(start: Int, from: Int, to: Int, per_minute: fn(Int) -> Int) {
  require start <= from <= to
  require every minute in from..to { per_minute(minute) == per_minute(from) }
  decreases to - from

  claim range_list(start, to).sum(per_minute)
    == range_list(start, from).sum(per_minute) + (to - from) * per_minute(from)

  if from < to { add_steady_minutes(start, from, to - 1, per_minute) }
}

// The two lists have the same people on duty at every minute, however that was written down.
pub spec fn has_same_duty(staff: [Person], other: [Person]) -> Bool {
  staff.size == other.size and every i in 0..staff.size {
    every work: Work {
      every minute: Minute {
        staff[i].weight_at(work, minute) == other[i].weight_at(work, minute)
      }
    }
  }
}

pub proof fn same_duty_same_cuts(staff: [Person], other: [Person], work: Work, span: Span) {
  require has_same_duty(staff, other)

  claim cut(staff, work, span) == cut(other, work, span)

  prove every offset in 0..span.minutes() {
    crews_by_minute(staff, work, span)[offset] == crews_by_minute(other, work, span)[offset]
  }
}
