import sim
import system { FakeDisk }

with Fs, Disk, FileInfo, FileControl = FakeDisk.new()

test "whatever the disk does, the file is a whole plan, and a failed save isn't taken for another's" {
  var file = open("plan.json").0
  file.save(Plan.new(2020))

  var last_saved = 2020
  simulate(
    () => for year in 2021..=2023 {
      file.save(Plan.new(year)) catch e {
        expect e is not ChangedElsewhere(_)
        continue
      }

      last_saved = year
    }
  )

  Disk.restart(Sim.below(9))
  found = open("plan.json").1 else panic("the file is gone")
  expect found.district.period.last >= last_saved and found == Plan.new(found.district.period.last)
}
