// These tests run the real main on a simulated machine, so waiting takes no time.
import tasks
import extra/tui
import server/scenarios {
  HostProcess, becomes_true, main_host, read_file, run_command, start_command, write_file,
}
import ./helpers { line_of, north_and_south }
import ./keyboard { delete, down, left, page_up, right }

fn screen(program: HostProcess) -> Text {
  var pane = tui.Pane.new(80, 24, 0)
  _ = pane.push(program.terminal_output().bytes)
  pane.frame(0).text()
}

// Types the keys, and waits for the screen to show the text.
fn press(program: HostProcess, keys: Str, expected: Str) {
  program.type_text(keys)
  expect becomes_true(2s, () => screen(program).contains(expected))
}

fn start(arguments: Str = "plan.json") -> HostProcess {
  program = start_command(arguments, has_terminal: true)
  press(program, "", "Spare classrooms")
  program
}

fn quit(program: HostProcess) -> Int? {
  program.type_text("q")
  program.wait_for_exit(5s)
}

fn plan_in(path: Str) -> Plan? { json.try_decode<Plan>(try read_file(path)) }

fn neighborhoods_in(path: Str) -> Text? {
  (try plan_in(path)).district.neighborhood_names().join(" ")
}

test "the sample is saved, and comes back as it was" with scenarios {
  scenarios.run(main, autostart: false, () => {
    expect quit(start("plan.json --sample")) == 0 and plan_in("plan.json") == sample.plan()
    press(start(), "", "First short in 2029: Oakwood by 3 rooms.")
  })
}

test "README.md's example goes from an empty file to a shortage, a remedy and the export"
    with scenarios {
  scenarios.run(main, autostart: false, () => {
    program = start("district.json")
    press(program, "d2025{down}2026{down}2\r", "Last grade")
    press(program, "baOak\rK-2\r7\r", "K-2")
    press(program, "haNorth\r40\r40\r40\r{page_up}{right}50\r44\r42\r", "151 pupils have no school")
    press(program, "z\r\r", "Baseline  First short in 2028: Oak by 1 room.")
    expect line_of(screen(program), "Oak") == "0 -1 -1 -1 -1 -1 -1 -1 -1 -1 2028"
    expect line_of(screen(program), "Rooms short") == "0 1 1 1 1 1 1 1 1 1 2028"
    expect line_of(screen(program), "All pupils") == "151{" 163".repeat(9)}"

    press(program, "saOak wing\rwa\r1\r2028\r", "Oak wing  No school runs short through 2036.")
    press(program, ">", "First short in 2028")
    press(program, "<e", "Exported to exports/Oak-wing.html")
    expect read_file("exports/Oak-wing.html") is some(page)
      and page.contains("No school runs short through 2036.")
    expect quit(program) == 0 and neighborhoods_in("district.json") == "North"
  })
}

test "a change is saved however the program ends" with scenarios {
  ending = each("q", "\x03", "term", "hup", "kill")
  scenarios.run(main, autostart: false, () => {
    program = start()
    press(program, "haNorth\r", "Past enrollment in North")
    match ending {
      "term" => program.signal(:term)
      "hup" => program.signal(:hup)
      "kill" => {
        _ = tasks.sleep(1s)
        program.signal(:kill)
      }
      else => program.type_text(ending)
    }

    expect becomes_true(5s, () => neighborhoods_in("plan.json") == "North")
  })
}

test "looking at an empty plan makes no file" with scenarios {
  scenarios.run(main, autostart: false, () => {
    expect quit(start()) == 0 and read_file("plan.json") is none
  })
}

test "of two windows on one plan, neither loses its work" with scenarios {
  scenarios.run(main, autostart: false, () => {
    (first, second) = (start(), start())
    first.type_text("haNorth\r")
    second.type_text("haSouth\r")
    expect becomes_true(
      5s,
      () => [first, second].any(window => screen(window).contains("NOT SAVED")),
    )
    codes = [quit(first), quit(second)]
    expect codes.has(0) and codes.has(1)
    kept = [neighborhoods_in("plan.json"), neighborhoods_in("exports/unsaved-plan.json")]
    expect kept.has("North") and kept.has("South")
  })
}

test "a full disk is reported, and the save is made once there's room" with scenarios {
  scenarios.run(main, autostart: false, () => {
    program = start()
    main_host().edit_disk(disk => disk.free_bytes = 0)
    press(program, "haNorth\r", "NOT SAVED")
    main_host().edit_disk(disk => disk.free_bytes = 1 << 30)
    expect becomes_true(2s, () => not screen(program).contains("NOT SAVED"))
    expect neighborhoods_in("plan.json") == "North"
  })
}

test "a plan that can't be saved anywhere is printed" with scenarios {
  scenarios.run(main, autostart: false, () => {
    program = start()
    main_host().edit_disk(disk => disk.free_bytes = 0)
    press(program, "haNorth\r", "NOT SAVED")
    expect quit(program) == 1 and program.terminal_output().contains(`"name":"North"`)
  })
}

test "a file that isn't a sound plan is refused, and left alone" with scenarios {
  good = json.encode(sample.plan())
  text = each(
    "shopping list",
    good.replace(`"school":4`, `"school":5`),
    good.replace(`"wings"`, `"wigs"`),
  )
  scenarios.run(main, autostart: false, () => {
    write_file("plan.json", text)
    ran = run_command("plan.json")
    expect ran.exit_code == 1 and ran.stderr.contains("doesn't hold a plan")
    expect read_file("plan.json") == text
  })
}

test "the sample doesn't replace a plan" with scenarios {
  scenarios.run(main, autostart: false, () => {
    write_file("plan.json", files.encode(Plan.new(2020)))
    expect run_command("plan.json --sample").stderr.contains("already holds a plan")
    expect plan_in("plan.json") == Plan.new(2020)
  })
}

test "with no terminal, the program says so and saves nothing" with scenarios {
  scenarios.run(main, autostart: false, () => {
    ran = run_command("plan.json --sample")
    expect ran.exit_code == 1 and ran.stderr.contains("can't use the terminal")
    expect read_file("plan.json") is none
  })
}

test "e exports the current scenario as it stands, and keeps earlier exports" with scenarios {
  scenarios.run(main, autostart: false, () => {
    program = start("plan.json --sample --exports board")
    press(program, "ve", "Exported to board/Oakwood-wing.html")
    press(program, "w{down}>e", "Exported to board/Oakwood-wing-2.html")
    expect read_file("board/Oakwood-wing.html") is some(first)
      and first.contains("First short in 2036")
    expect read_file("board/Oakwood-wing-2.html") is some(second)
      and second.contains("First short in 2029")
  })
}

test "an export that fails says so" with scenarios {
  scenarios.run(main, autostart: false, () => {
    write_file("exports", "not a folder")
    press(start(), "e", "Not exported")
  })
}

test "a second export's number is shown, however long its name is" with scenarios {
  scenarios.run(main, autostart: false, () => {
    press(start(), "sn{" and more".repeat(20)}\ree", "-2.html")
  })
}

test "Del brings back the old school, in the first projected year as in a later one"
    with scenarios {
  scenarios.run(main, autostart: false, () => {
    first = start("plan.json --sample")
    press(first, "z{down}\r{down}\r", "Mill Pond  Lincoln")
    expect quit(first) == 0

    program = start()
    for (keys, schools) in [
      ("z{down}", "Lincoln"),
      ("{delete}", "Oakwood"),
      ("{right.repeat(4)}\r{down}\r", "Oakwood Lincoln"),
      ("{left}{left}\r{down}{down}\r", "Oakwood Riverbend"),
      ("{delete}", "Oakwood"),
    ] {
      program.type_text(keys)
      _ = tasks.sleep(1s)
      shown = screen(program).replace("─", "")
      expect line_of(shown, "K-5  Mill Pond") == schools and not shown.contains("no school")
    }
  })
}

test "a delayed move is exported at once, and saved as an undo leaves it" with scenarios {
  scenarios.run(main, autostart: false, () => {
    write_file("plan.json", files.encode(north_and_south()))
    program = start()
    press(program, "z{right}{right}\r{down}\r{right.repeat(5)}>>e", "Exported to")
    expect line_of(screen(program), "Pupils moved") == "0 0 0 0 100 0 0 0 0 0"
    cells = [0, 0, 0, 0, 100, 0, 0, 0, 0, 0].map(pupils => "<td class='total'>{pupils}</td>")
    expect read_file("exports/Baseline.html") is some(page)
      and page.contains("Pupils moved</th>{cells.join("")}")

    program.type_text("u")
    expect quit(program) == 0
    expect line_of(screen(start()), "Pupils moved") == "0 0 0 100 0 0 0 0 0 0"
  })
}
