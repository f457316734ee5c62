// Reads and writes the plan's file, and saves other files under names that are free.
import io
import json
import ./plan { Plan }

// `known` is what this run last saw in the file, or none if there was no file. `attempted` is what
// it last tried to put there, since a save that reports a failure may still have happened.
pub type PlanFile { path: Path, known: Frozen<List<u8>>?, attempted: Frozen<List<u8>>? = none }

pub data ChangedElsewhere {}

ChangedElsewhere is Shown {
  fn text(self) -> LogLine { "something else has changed the file" }
}

// The plan is none if there's no such file yet.
pub fn open(path: Path) -> (PlanFile, Plan?) {
  contents = io.read(path) catch io.Error { reason: :missing, .. } {
    return (PlanFile { path, known: none }, none)
  }

  var found = json.decode_saved<Plan>(contents)
  found.drop_overruled_assignments()
  (PlanFile { path, known: Frozen.of(contents) }, found)
}

pub fn encode(plan: Plan) -> List<u8> { "{json.pretty(json.encode(plan))}\n".into_bytes() }

fn holds(version: Frozen<List<u8>>?, contents: [u8]) -> Bool {
  version is some(bytes) and bytes.value[..] == contents
}

// Refuses to write over what another planner, or another window, has saved.
pub fn PlanFile.save(edit self, plan: Plan) {
  claim never uses files except [io.update]
  claim if succeeds { io.update returned _ }

  contents = Frozen.of(encode(plan))
  io.update(@path, wait: 2s, current => {
    if current is some(found) {
      if not holds(@known, found) and not holds(@attempted, found) { fail ChangedElsewhere {} }
      @known = Frozen.of(copy found)
    }

    @attempted = contents
    contents.value
  })

  @known = contents
}

// Saves as NAME.EXTENSION in the folder, or as NAME-2.EXTENSION and so on if that's taken, and
// returns the path.
pub fn save_unused(folder: Path, name: Str, extension: Str, contents: [u8]) -> Path {
  // It can't replace a file, and it only succeeds once it has saved one.
  claim never uses files except [io.make_folders, io.save_new]
  claim if succeeds {
    any io.save_new(_, saved) returned _ { saved == contents }
  }

  io.make_folders(folder)
  var number = 0
  loop {
    number += 1
    file = if number == 1 { "{name}.{extension}" } else { "{name}-{number}.{extension}" }
    path: Path = "{folder}/{file}"
    io.save_new(path, contents) catch io.Error { reason: :exists, .. } { continue }
    return path
  }
}
