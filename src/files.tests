import sim
import system { FakeDisk }
import tasks
import ./units { CountedYear }

with Fs, Disk, FileInfo, FileControl = FakeDisk.new()

test "whatever the disk does, the file is a whole plan, and a failed save isn't taken for another's" {
  var file = open("plan.json").0
  file.save(Plan.new(2020))

  var last_saved = 2020
  simulate(
    () => for year in 2021..=2023 {
      file.save(Plan.new(year)) catch e {
        expect e is not ChangedElsewhere(_)
        continue
      }

      last_saved = year
    }
  )

  Disk.restart(Sim.below(9))
  found = open("plan.json").1 else panic("the file is gone")
  expect found.district.period.last >= last_saved and found == Plan.new(found.district.period.last)
}

test "of two windows that save at once, on a failing disk, neither writes over the other" {
  var first = open("plan.json").0
  first.save(Plan.new(2020))

  // Each window tries twice, and gives the year of the last plan that it saved.
  windows = [(open("plan.json").0, 2030), (open("plan.json").0, 2040)]
  saved = simulate(() => tasks.map(windows, ((window, start)) => {
    var file = copy window, last_saved: Int? = none
    for year in start..start + 2 {
      file.save(Plan.new(CountedYear(year))) catch _ { continue }
      last_saved = year
    }

    last_saved
  }))

  found = (open("plan.json").1 else panic("the file is gone")).district.period.last
  expect saved.all(last => last is none or (last is some(year) and year <= found <= year + 1))
}

test "a file that something else has changed is left alone, and one that's gone is made again" {
  var file = open("plan.json").0
  file.save(Plan.new(2020))
  io.save("plan.json", "someone's notes")
  expect file.save(Plan.new(2021)) fails ChangedElsewhere {}
  expect io.read_text("plan.json") == "someone's notes"

  io.remove("plan.json")
  file.save(Plan.new(2021))
  expect open("plan.json").1 == Plan.new(2021)
}
