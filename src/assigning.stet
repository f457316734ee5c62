// Changing a zone's assignments: making one, canceling one and setting who stays.
part of zoning

// What's left of an assignment when these grades are taken out of it.
fn Assignment.apart_from(self, grades: Span) -> List<Assignment> {
  claim every year: Year {
    every grade: Grade {
      rulings(result, year, grade)
        == if grades.has(grade) { [] } else { rulings([self], year, grade) }
    }
  }

  claim every part in result {
    part.school == @school
      and part.from == @from
      and (part.grades.last < grades.first or grades.last < part.grades.first)
  }

  var parts = List<Assignment>()
  if @grades.first < grades.first {
    below = Span { first: @grades.first, last: min(@grades.last, grades.first - 1) }
    parts.push(Assignment { ..self, grades: below })
  }

  if grades.last < @grades.last {
    above = Span { first: max(@grades.first, grades.last + 1), last: @grades.last }
    parts.push(Assignment { ..self, grades: above })
  }

  parts
}

// From its year on, the assignment has the last word on its grades, after those that began sooner.
// Earlier years and other grades stay put.
pub spec fn Zone.is_reassigned(self, before: Zone, assignment: Assignment) -> Bool {
  sooner = before.assignments.filter(each => each.from < assignment.from)
  every year: Year {
    every grade: Grade {
      if assignment.applies(year, grade) {
        rulings(@assignments, year, grade)
          == rulings(sooner, year, grade) + [assignment.ruling(year, grade)]
      } else {
        rulings(@assignments, year, grade) == rulings(before.assignments, year, grade)
      }
    }
  }
}

// This assignment is the last, and nothing that it replaced is left to come back.
pub spec fn Zone.has_nothing_under(self, assignment: Assignment) -> Bool {
  @assignments.last() == assignment and every each in @assignments[..@assignments.size - 1] {
    each.from < assignment.from
      or each.grades.last < assignment.grades.first
      or assignment.grades.last < each.grades.first
  }
}

// Wherever the grade had an assignment before that year, it still has it.
pub spec fn Zone.keeps_years_before(self, before: Zone, from: Year, grade: Grade) -> Bool {
  every year in units.min_year..from {
    assigned(before.assignments, year, grade) is none
      or rulings(@assignments, year, grade) == rulings(before.assignments, year, grade)
  }
}

// This replaces whatever was planned for those grades in later years. It's removed and not just
// overruled, or it would come back when this one was canceled.
pub fn Zone.assign(edit self, assignment: Assignment) {
  claim @is_reassigned(old self, assignment)
  claim @has_nothing_under(assignment)

  // It brings in no other school.
  claim every each in @assignments {
    each.school == assignment.school or (old @assignments).any(was => was.school == each.school)
  }

  var kept = List<Assignment>()
  for at, each in @assignments {
    invariant every year: Year {
      every grade: Grade {
        rulings(kept, year, grade)
          == if assignment.applies(year, grade) {
            rulings(@assignments[..at].filter(done => done.from < assignment.from), year, grade)
          } else {
            rulings(@assignments[..at], year, grade)
          }
      }
    }

    if each.from < assignment.from {
      kept.push(each)
    } else {
      kept.append(each.apart_from(assignment.grades))
    }
  }

  kept.push(assignment)
  @assignments = kept
}

// Choosing an assignment's own school in the year that it begins keeps who stays. Any other choice
// lets nobody stay.
pub fn Zone.staying_kept(self, year: Year, grade: Grade, chosen: Size) -> Grade? {
  move = try @move_in_effect(year, grade)
  if move.from == year and move.school == chosen { move.lowest_staying } else { none }
}

// Whether making this assignment would change any group's school, in any year.
pub fn Zone.is_changed_by(self, assignment: Assignment, schools: [School]) -> Bool {
  var after = copy self
  after.assign(assignment)
  not after.places_like(self, schools)
}

// It compares every year, and not just the ten that are projected, since changing the last counted
// year brings others into view. That's quick enough, as it runs once for each school that's chosen.
fn Zone.places_like(self, other: Zone, schools: [School]) -> Bool {
  claim result == every year in units.min_year..=units.max_year {
    every grade in 0..grade_count {
      attended(self, schools, year, grade) == attended(other, schools, year, grade)
    }
  }

  for year in units.min_year..units.max_year + 1 {
    for grade in 0..grade_count {
      if @school_for(schools, year, grade) != other.school_for(schools, year, grade) {
        return false
      }
    }
  }

  true
}

// Removes what later assignments have overruled, by making each in turn.
pub fn Zone.drop_overruled(edit self) {
  claim every year: Year {
    every grade: Grade {
      rulings(@assignments, year, grade).last() == rulings(old @assignments, year, grade).last()
    }
  }

  claim every each in @assignments { (old @assignments).any(was => was.school == each.school) }

  var remade = Zone {}
  for each in @assignments { remade.assign(each) }
  self = remade
}

// The band goes where it would if the assignment that was in effect had never been made. The other
// grades stay put.
pub spec fn Zone.is_canceled(self, before: Zone, year: Year, band: Span) -> Bool {
  at = in_effect(before.assignments, year, band.first) else return identical(self, before)
  every y: Year {
    every grade: Grade {
      rulings(@assignments, y, grade)
        == if band.first <= grade <= band.last {
          rulings(before.assignments.without(at), y, grade)
        } else {
          rulings(before.assignments, y, grade)
        }
    }
  }
}

// Cancels the assignment that's in effect, for this band alone, so that the one before it carries
// on.
pub fn Zone.cancel(edit self, year: Year, band: Span) {
  claim @is_canceled(old self, year, band)

  at = position_in_effect(@assignments, year, band.first) else return
  prove @assignments == @assignments[..at] + [@assignments[at]] + @assignments[at + 1..]
  @assignments = @assignments[..at] + @assignments[at].apart_from(band) + @assignments[at + 1..]
}

// A staying group is taught just where it would be after Del, if that gives it a school. Any other
// group goes to the school that it's assigned to.
pub proof fn a_staying_group_goes_as_if_canceled(
  zone: Zone,
  canceled: Zone,
  schools: [School],
  last_grade: Grade,
  at: Size,
  year: Year,
  grade: Grade,
) {
  claim if zone.bands(schools, last_grade).get(at) is some(band)
      and band.has(grade)
      and canceled.is_canceled(zone, year, band) {
    without = attended(canceled, schools, year, grade)
    attended(zone, schools, year, grade)
      == if is_staying(zone, year, grade) and without is not none {
        without
      } else {
        if_it_teaches(schools, assigned(zone.assignments, year, grade), grade)
      }
  }

  if zone.bands(schools, last_grade).get(at) is some(band) and band.has(grade) {
    band_is_assigned_together(zone.assignments, band, year, grade)
    prove position_in_effect(zone.assignments, year, grade)
      == in_effect(zone.assignments, year, grade)
  }
}

// The band goes as if `amended` had been made in this assignment's place. Other grades stay put.
spec fn Zone.is_amended(self, before: Zone, at: Int, band: Span, amended: Assignment) -> Bool {
  was = before.assignments
  0 <= at < was.size and every year: Year {
    every grade: Grade {
      rulings(@assignments, year, grade)
        == if band.first <= grade <= band.last {
          rulings(was[..at] + [amended] + was[at + 1..], year, grade)
        } else {
          rulings(was, year, grade)
        }
    }
  }
}

// Puts `amended` in an assignment's place for this band, and keeps the original for other grades.
fn Zone.amend(edit self, at: Size, band: Span, amended: Assignment) {
  require at < @assignments.size and @assignments[at].grades.has(band.first)
  require amended.grades == @assignments[at].grades

  claim @is_amended(old self, at, band, amended)

  prove @assignments == @assignments[..at] + [@assignments[at]] + @assignments[at + 1..]
  whole = @assignments[at]
  own = Span { first: band.first, last: min(band.last, whole.grades.last) }
  parts = whole.apart_from(band) + [Assignment { ..amended, grades: own }]
  @assignments = @assignments[..at] + parts + @assignments[at + 1..]
}

// For this band, the assignment that was in effect now lets these groups stay. The other grades
// stay put.
pub spec fn Zone.is_phased(
  self,
  before: Zone,
  year: Year,
  band: Span,
  lowest_staying: Grade?,
) -> Bool {
  was = before.assignments
  at = in_effect(was, year, band.first) else return identical(self, before)
  @is_amended(before, at, band, Assignment { ..was[at], lowest_staying })
}

// Sets who stays under the assignment that `cancel` would cancel, for this band alone.
pub fn Zone.let_stay(edit self, year: Year, band: Span, lowest_staying: Grade?) {
  claim @is_phased(old self, year, band, lowest_staying)

  at = position_in_effect(@assignments, year, band.first) else return
  @amend(at, band, Assignment { ..@assignments[at], lowest_staying })
}

// Changing who stays changes the school of no group but those that start or stop staying, and only
// while they're in that band.
pub proof fn letting_some_stay_moves_no_other_group(
  before: Zone,
  after: Zone,
  schools: [School],
  year: Year,
  band: Span,
  lowest_staying: Grade?,
  y: Year,
  grade: Grade,
) {
  require after.is_phased(before, year, band, lowest_staying)

  spec was = before.assignments
  claim if attended(after, schools, y, grade) != attended(before, schools, y, grade) {
    in_effect(was, year, band.first) is some(at)
      and band.has(grade)
      and was[at].applies(y, grade)
      and Assignment { ..was[at], lowest_staying }.ruling(y, grade).stays
        != was[at].ruling(y, grade).stays
  }
}
