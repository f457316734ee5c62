// One version of the district's future.
import ./district { District }
import ./outlook { Outlook, Yields }
import ./rooms { ClassLimits }
import ./typed
import ./units { Count, Grade, Name, Year, grade_count }
import ./zoning { Zone }

// An extension to a school, whose rooms can be used from the year that it opens.
pub data Wing { school: Size, rooms: Count, opens: Year }

// There's an outlook and a zone for each neighborhood, in the district's order. They're kept apart
// so that the projection is never given the zones.
pub data Scenario {
  name: Name,
  class_limits: ClassLimits = [25; grade_count],
  yields: Yields = [30; grade_count],
  outlooks: List<Outlook> = [],
  zones: List<Zone> = [],
  wings: List<Wing> = [],
}

pub fn Scenario.fits(self, district: District) -> Bool {
  @outlooks.size == district.neighborhoods.size
    and @zones.size == district.neighborhoods.size
    and @has_only_schools_below(district.schools.size)
}

fn Scenario.has_only_schools_below(self, count: Int) -> Bool {
  @wings.all(wing => wing.school < count)
    and @zones.all(zone => zone.assignments.all(each => each.school < count))
}

// The classrooms that a school has in a year.
pub fn Scenario.rooms_at(self, district: District, school: Size, year: Year) -> Int {
  require school < district.schools.size

  // A wing adds nothing before it opens, or to another school.
  claim result
    == district.schools[school].rooms
      + @wings.filter(wing => wing.school == school and wing.opens <= year).sum(wing => wing.rooms)

  var rooms: Int = district.schools[school].rooms
  for wing in @wings {
    if wing.school == school and wing.opens <= year { rooms += wing.rooms }
  }

  rooms
}

// Follows the removal of a school from the district's list of `count`.
pub fn Scenario.forget_school(edit self, school: Size, count: Size) {
  require school < count and @has_only_schools_below(count)

  claim @has_only_schools_below(count - 1)
  claim @outlooks.size == old @outlooks.size and @zones.size == old @zones.size

  for edit zone in @zones { zone.forget_school(school) }
  @wings.retain(wing => wing.school != school)
  for edit wing in @wings {
    if wing.school > school { wing.school -= 1 }
  }
}

// A cell of a scenario. A neighborhood or a wing is given by its position.
pub type Assumption =
  | intake(neighborhood: Size, year: Year)
  | new_homes(neighborhood: Size, year: Year)
  | overtype(neighborhood: Size, year: Year, grade: Grade)
  | class_limit(Grade)
  | pupils_from_homes(Grade)
  | wing_rooms(Size)
  | wing_opens(Size)

pub fn Scenario.enter(edit self, assumption: Assumption, text: Str) {
  claim @outlooks.size == old @outlooks.size and identical(@zones, old @zones)
  claim @wings.size == old @wings.size
  claim every at in 0..@wings.size { @wings[at].school == (old @wings)[at].school }

  match assumption {
    :intake(at, year) => set_or_clear(edit @outlooks[at].intakes, year, typed.count_or_blank(text))
    :new_homes(at, year) =>
      set_or_clear(edit @outlooks[at].new_homes, year, typed.count_or_blank(text))
    :overtype(at, year, grade) =>
      @outlooks[at].overtypes.set(year, grade, typed.count_or_blank(text))
    :class_limit(grade) => @class_limits[grade] = typed.class_limit(text)
    :pupils_from_homes(grade) => @yields[grade] = typed.count(text)
    :wing_rooms(at) => @wings[at].rooms = typed.count(text)
    :wing_opens(at) => @wings[at].opens = typed.year(text)
  }
}

fn set_or_clear(edit by_year: Map<Year, Count>, year: Year, count: Count?) {
  if count is some(value) { by_year[year] = value } else { _ = by_year.swap_remove(year) }
}
