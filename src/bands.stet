// The rows of Zones. Each is a band: a run of one neighborhood's grades that are assigned together.
part of zoning

spec fn is_one_band(zone: Zone, schools: [School], band: Span) -> Bool {
  (every school in schools { is_undivided(band, school.grades) })
    and every each in zone.assignments { is_undivided(band, each.grades) }
}

// The band is all inside the span, or all outside it.
spec fn is_undivided(band: Span, span: Span) -> Bool {
  not (band.first < span.first <= band.last) and not (band.first <= span.last < band.last)
}

proof fn band_is_assigned_together(
  assignments: [Assignment],
  band: Span,
  year: Year,
  grade: Grade,
) {
  require band.has(grade) and every each in assignments { is_undivided(band, each.grades) }
  claim in_effect(assignments, year, grade) == in_effect(assignments, year, band.first)
  claim assigned(assignments, year, grade) == assigned(assignments, year, band.first)
}

// Splits the grades into the longest runs that no school and no assignment divides, such as K-5,
// 6-8 and 9-12. All the grades of a run have the same assignment in any year.
pub fn Zone.bands(self, schools: [School], last_grade: Grade) -> List<Span> {
  // Each grade is in one band.
  claim result.size > 0 and result[0].first == 0 and result[result.size - 1].last == last_grade
  claim every at in 1..result.size { result[at].first == result[at - 1].last + 1 }
  claim every band in result { is_one_band(self, schools, band) }

  spans = schools.map(school => school.grades) + @assignments.map(each => each.grades)
  var bands = List<Span>(), first = 0
  for grade in 0..last_grade + 1 {
    invariant if bands.last() is some(band) {
      bands[0].first == 0 and first == band.last + 1
    } else {
      first == 0
    }

    invariant every span in spans {
      not (first < span.first <= grade) and not (first <= span.last < grade)
    }

    if grade == last_grade or spans.any(span => span.last == grade or span.first == grade + 1) {
      bands.push(Span { first, last: grade })
      first = grade + 1
    }
  }

  bands
}

// Who stays under a band's assignment. Returns none if it isn't phased for those grades.
pub fn Zone.lowest_staying(self, year: Year, band: Span) -> Grade? {
  lowest = try (try @move_in_effect(year, band.first)).lowest_staying
  if lowest <= band.last { lowest } else { none }
}

// Zones shows the school that a band's first grade is assigned to. Unless it marks that as phased,
// all of the band's grades are there.
pub proof fn a_band_goes_to_one_school(
  zone: Zone,
  schools: [School],
  last_grade: Grade,
  at: Size,
  year: Year,
  grade: Grade,
) {
  claim if zone.bands(schools, last_grade).get(at) is some(band)
      and band.has(grade)
      and zone.lowest_staying(year, band) is none {
    attended(zone, schools, year, grade) == zone.assigned_school(schools, year, band.first)
  }

  if zone.bands(schools, last_grade).get(at) is some(band) and band.has(grade) {
    band_is_assigned_together(zone.assignments, band, year, grade)
    if position_in_effect(zone.assignments, year, grade) is some(move) {
      band_is_assigned_together(zone.assignments[..move], band, year, grade)
    }
  }
}

// Grades that are together in a year, at one school or at none.
pub data Seating { grades: Span, school: Size? }

// Where a band's grades are taught in a year, lowest first.
pub fn Zone.seatings(self, schools: [School], year: Year, band: Span) -> List<Seating> {
  // Each grade is in one of them, which names its own school.
  claim result.size > 0
    and result[0].grades.first == band.first
    and result[result.size - 1].grades.last == band.last
  claim every at in 1..result.size { result[at].grades.first == result[at - 1].grades.last + 1 }
  claim every each in result {
    every grade in each.grades.first..=each.grades.last {
      attended(self, schools, year, grade) == each.school
    }
  }

  var found = List<Seating>(), first: Int = band.first
  for grade in band.first..band.last + 1 {
    invariant if found.last() is some(done) {
      found[0].grades.first == band.first and first == done.grades.last + 1
    } else {
      first == band.first
    }

    invariant every same in first..grade {
      attended(self, schools, year, same) == attended(self, schools, year, grade)
    }

    school = @school_for(schools, year, grade)
    if grade == band.last or @school_for(schools, year, grade + 1) != school {
      found.push(Seating { grades: Span { first, last: grade }, school })
      first = grade + 1
    }
  }

  found
}
