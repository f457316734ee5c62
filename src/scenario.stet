// One version of the district's future.
import ./district { District }
import ./outlook { Outlook, Yields }
import ./rooms { ClassLimits }
import ./typed
import ./units { Count, Grade, Name, Year, grade_count }
import ./zoning { Zone }

// An extension to a school, whose rooms can be used from the year that it opens.
pub data Wing { school: Size, rooms: Count, opens: Year }

// There's an outlook and a zone for each neighborhood, in the district's order. They're kept apart
// so that the projection is never given the zones.
pub data Scenario {
  name: Name,
  class_limits: ClassLimits = [25; grade_count],
  yields: Yields = [30; grade_count],
  outlooks: List<Outlook> = [],
  zones: List<Zone> = [],
  wings: List<Wing> = [],
}

pub fn Scenario.fits(self, district: District) -> Bool {
  @outlooks.size == district.neighborhoods.size
    and @zones.size == district.neighborhoods.size
    and @has_only_schools_below(district.schools.size)
}

fn Scenario.has_only_schools_below(self, count: Int) -> Bool {
  @wings.all(wing => wing.school < count)
    and @zones.all(zone => zone.assignments.all(each => each.school < count))
}

// A wing adds nothing before it opens, or to another school.
pub spec fn wing_rooms(wings: [Wing], school: Size, year: Year) -> Int {
  wings.filter(wing => wing.school == school and wing.opens <= year).sum(wing => wing.rooms)
}

// The classrooms that a school has in a year.
pub fn Scenario.rooms_at(self, district: District, school: Size, year: Year) -> Int {
  require school < district.schools.size

  claim result == district.schools[school].rooms + wing_rooms(@wings, school, year)

  var rooms: Int = district.schools[school].rooms
  for wing in @wings {
    if wing.school == school and wing.opens <= year { rooms += wing.rooms }
  }

  rooms
}

// This is `before` without a school's wings and assignments. The rest follow their own schools.
pub spec fn Scenario.is_without_school(self, before: Scenario, removed: Size) -> Bool {
  identical(self, Scenario { ..before, zones: @zones, wings: @wings })
    and @wings == before.wings
      .filter(wing => wing.school != removed)
      .map(wing => Wing { ..wing, school: zoning.renumbered(wing.school, removed) })
    and @zones.size == before.zones.size
    and every at in 0..@zones.size {
      @zones[at].assignments == zoning.without_school(before.zones[at].assignments, removed)
    }
}

// Removing a school takes no rooms and no pupils from another, and gives it no rooms. But a staying
// group that it couldn't teach may then stay under an earlier assignment.
pub proof fn another_school_is_left_alone(
  district: District,
  before: Scenario,
  after: Scenario,
  removed: Size,
  school: Size,
  at: Size,
  year: Year,
  grade: Grade,
) {
  require removed < district.schools.size and school < district.schools.size and school != removed
  require after.is_without_school(before, removed)

  claim wing_rooms(after.wings, zoning.renumbered(school, removed), year)
    == wing_rooms(before.wings, school, year)
  claim if at < before.zones.size
      and zoning.attended(before.zones[at], district.schools, year, grade) == school
      and not (zoning.is_staying(before.zones[at], year, grade)
        and zoning.is_turned_away(
          zoning.rulings(before.zones[at].assignments, year, grade),
          district.schools,
          removed,
          grade,
        )) {
    zoning.attended(after.zones[at], district.schools.without(removed), year, grade)
      == zoning.renumbered(school, removed)
  }

  if at < before.zones.size {
    assignments = before.zones[at].assignments
    zoning.other_schools_keep_their_grades(assignments, removed, year, grade)
    zoning.other_schools_keep_their_groups(assignments, district.schools, removed, year, grade)
  }
}

// Follows the removal of a school from the district's list of `count`.
pub fn Scenario.forget_school(edit self, school: Size, count: Size) {
  require school < count and @has_only_schools_below(count)

  claim @has_only_schools_below(count - 1)
  claim @outlooks.size == old @outlooks.size and @zones.size == old @zones.size
  claim @is_without_school(old self, school)

  for edit zone in @zones { zone.forget_school(school) }
  @wings.retain(wing => wing.school != school)
  for edit wing in @wings {
    if wing.school > school { wing.school -= 1 }
  }
}

// A cell of a scenario. A neighborhood or a wing is given by its position.
pub type Assumption =
  | intake(neighborhood: Size, year: Year)
  | new_homes(neighborhood: Size, year: Year)
  | overtype(neighborhood: Size, year: Year, grade: Grade)
  | class_limit(Grade)
  | pupils_from_homes(Grade)
  | wing_rooms(Size)
  | wing_opens(Size)

// This is `before`, except that one neighborhood's overtype for one year and grade is `count`.
pub spec fn Scenario.is_overtyped(
  self,
  before: Scenario,
  at: Size,
  year: Year,
  grade: Grade,
  count: Count?,
) -> Bool {
  @differs_only_in_outlook(before, at)
    and identical(@outlooks[at], Outlook {
      ..before.outlooks[at],
      overtypes: @outlooks[at].overtypes,
    })
    and @outlooks[at].overtypes.is_with(before.outlooks[at].overtypes, year, grade, count)
}

spec fn Scenario.differs_only_in_outlook(self, before: Scenario, at: Size) -> Bool {
  at < @outlooks.size and at < before.outlooks.size and identical(self, Scenario {
    ..before,
    outlooks: before.outlooks.with_item_at(at, @outlooks[at]),
  })
}

spec fn is_with(
  after: Map<Year, Count>,
  before: Map<Year, Count>,
  year: Year,
  count: Count?,
) -> Bool {
  every y: Year {
    after.get(y) == if y == year { count } else { before.get(y) }
  }
}

// This is `before`, except that one cell holds what was typed.
pub spec fn Scenario.has_entered(
  self,
  before: Scenario,
  assumption: Assumption,
  text: Str,
) -> Bool {
  match assumption {
    :intake(at, year) => typed.count_or_blank(text) returns count
      and @differs_only_in_outlook(before, at)
      and identical(@outlooks[at], Outlook {
        ..before.outlooks[at],
        intakes: @outlooks[at].intakes,
      })
      and is_with(@outlooks[at].intakes, before.outlooks[at].intakes, year, count)
    :new_homes(at, year) => typed.count_or_blank(text) returns count
      and @differs_only_in_outlook(before, at)
      and identical(@outlooks[at], Outlook {
        ..before.outlooks[at],
        new_homes: @outlooks[at].new_homes,
      })
      and is_with(@outlooks[at].new_homes, before.outlooks[at].new_homes, year, count)
    :overtype(at, year, grade) =>
      typed.count_or_blank(text) returns count and @is_overtyped(before, at, year, grade, count)
    :class_limit(grade) => typed.class_limit(text) returns limit
      and identical(self, Scenario { ..before, class_limits: @class_limits })
      and @class_limits[..] == before.class_limits[..].with_item_at(grade, limit)
    :pupils_from_homes(grade) => typed.count(text) returns count
      and identical(self, Scenario { ..before, yields: @yields })
      and @yields[..] == before.yields[..].with_item_at(grade, count)
    :wing_rooms(at) => typed.count(text) returns rooms
      and at < before.wings.size
      and identical(self, Scenario {
        ..before,
        wings: before.wings.with_item_at(at, Wing { ..before.wings[at], rooms }),
      })
    :wing_opens(at) => typed.year(text) returns opens
      and at < before.wings.size
      and identical(self, Scenario {
        ..before,
        wings: before.wings.with_item_at(at, Wing { ..before.wings[at], opens }),
      })
  }
}

pub fn Scenario.enter(edit self, assumption: Assumption, text: Str) {
  claim if succeeds { @has_entered(old self, assumption, text) } else { identical(self, old self) }
  claim @outlooks.size == old @outlooks.size and identical(@zones, old @zones)
  claim @wings.size == old @wings.size
  claim every at in 0..@wings.size { @wings[at].school == (old @wings)[at].school }

  match assumption {
    :intake(at, year) => set_or_clear(edit @outlooks[at].intakes, year, typed.count_or_blank(text))
    :new_homes(at, year) =>
      set_or_clear(edit @outlooks[at].new_homes, year, typed.count_or_blank(text))
    :overtype(at, year, grade) =>
      @outlooks[at].overtypes.set(year, grade, typed.count_or_blank(text))
    :class_limit(grade) => @class_limits[grade] = typed.class_limit(text)
    :pupils_from_homes(grade) => @yields[grade] = typed.count(text)
    :wing_rooms(at) => @wings[at].rooms = typed.count(text)
    :wing_opens(at) => @wings[at].opens = typed.year(text)
  }
}

fn set_or_clear(edit by_year: Map<Year, Count>, year: Year, count: Count?) {
  claim is_with(by_year, old by_year, year, count)

  if count is some(value) { by_year[year] = value } else { _ = by_year.swap_remove(year) }
}
