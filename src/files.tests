import sim
import system { FakeDisk }
import tasks
import ./district { Neighborhood }
import ./units { CountedYear, Span }
import ./zoning { Assignment, School, Zone }

with Fs, Disk, FileInfo, FileControl = FakeDisk.new()

test "whatever the disk does, the file is a whole plan, and a failed save isn't taken for another's" {
  var file = open("plan.json").0
  file.save(Plan.new(2020))

  var last_saved = 2020
  simulate(
    () => for year in 2021..=2023 {
      file.save(Plan.new(year)) catch e {
        expect e is not ChangedElsewhere(_)
        continue
      }

      last_saved = year
    }
  )

  Disk.restart(Sim.below(9))
  found = open("plan.json").1 else panic("the file is gone")
  expect found.district.period.last >= last_saved and found == Plan.new(found.district.period.last)
}

test "of two windows that save at once, on a failing disk, neither writes over the other" {
  var first = open("plan.json").0
  first.save(Plan.new(2020))

  // Each window tries twice, and gives the year of the last plan that it saved.
  windows = [(open("plan.json").0, 2030), (open("plan.json").0, 2040)]
  saved = simulate(() => tasks.map(windows, ((window, start)) => {
    var file = copy window, last_saved: Int? = none
    for year in start..start + 2 {
      file.save(Plan.new(CountedYear(year))) catch _ { continue }
      last_saved = year
    }

    last_saved
  }))

  found = (open("plan.json").1 else panic("the file is gone")).district.period.last
  expect saved.all(last => last is none or (last is some(year) and year <= found <= year + 1))
}

test "a file that something else has changed is left alone, and one that's gone is made again" {
  var file = open("plan.json").0
  file.save(Plan.new(2020))
  io.save("plan.json", "someone's notes")
  expect file.save(Plan.new(2021)) fails ChangedElsewhere {}
  expect io.read_text("plan.json") == "someone's notes"

  io.remove("plan.json")
  file.save(Plan.new(2021))
  expect open("plan.json").1 == Plan.new(2021)
}

// Opens a file that has three schools, and one neighborhood with just these assignments.
fn open_with(assignments: [Assignment]) -> Plan {
  var plan = Plan.new(2026)
  plan.add_neighborhood(Neighborhood { name: "North" })
  for name in ["Ash", "Birch", "Cedar"] {
    plan.add_school(School { name, grades: Span { first: 0, last: 12 }, rooms: 9 })
  }

  listed = assignments.map(each => {
    grades = "\{\"first\":{each.grades.first},\"last\":{each.grades.last}}"
    "\{\"from\":{each.from},\"grades\":{grades},\"school\":{each.school}}"
  })

  text = json.encode(plan).replace(`"assignments":[]`, "\"assignments\":[{listed.join(",")}]")
  io.save("plan.json", text)
  open("plan.json").1 else panic("the file is gone")
}

test "an assignment that was overruled in a file doesn't come back" {
  (lower, every_grade) = (Span { first: 0, last: 5 }, Span { first: 0, last: 12 })
  var plan = open_with([
    Assignment { from: 2027, grades: every_grade, school: 0 },
    Assignment { from: 2032, grades: every_grade, school: 1 },
    Assignment { from: 2029, grades: lower, school: 2 },
  ])
  plan.cancel_assignment(0, 0, 2029, lower)
  expect plan.scenarios[0].zones[0].school_for(plan.district.schools, 2032, 0) == 0
}

type Soon = Int where 2027 <= it <= 2030
type Pick = Int where 0 <= it < 3

test "a file's zones open as they were, with nothing hidden in them" (
  drawn: [(Soon, Span, Pick); 5],
) {
  written = Zone {
    assignments: drawn.map(((from, grades, school)) => Assignment { from, grades, school }),
  }

  plan = open_with(written.assignments)
  (zone, schools) = (plan.scenarios[0].zones[0], plan.district.schools)
  for grade in 0..13 {
    for year in 2026..=2031 {
      expect zone.school_for(schools, year, grade) == written.school_for(schools, year, grade)
    }

    // Each of a grade's assignments holds for at least a year.
    starts = zone.assignments.filter(each => each.grades.has(grade)).map(each => each.from)
    for at in 1..starts.size { expect starts[at - 1] < starts[at] }
  }
}

test "a file from before pupils could stay opens with nobody staying, and then keeps who does" {
  grades = Span { first: 0, last: 12 }
  written: List<Assignment> = [
    Assignment { from: 2022, grades, school: 0 },
    Assignment { from: 2029, grades, school: 1 },
  ]
  var plan = open_with(written)
  expect plan.scenarios[0].zones[0].assignments == written

  plan.let_stay(0, 0, 2029, grades, 1)
  plan.let_stay(0, 0, 2029, Span { first: 3, last: 5 }, 5)
  var file = open("plan.json").0
  file.save(plan)
  expect open("plan.json").1 == plan
}
