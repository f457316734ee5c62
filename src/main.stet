// enrollment FILE
//
// Edits the plan in FILE on the terminal, and saves it as it changes.
import cli
import io
import json
import screen_io { ScreenIo }
import system
import terminal
import time
import extra/term_ui as ui
import ./app { App }
import ./figures { Figures }
import ./files { PlanFile }
import ./plan { Plan }
import ./report
import ./sample
import ./units { CountedYear }
import ./view

// Projects school enrollment, and shows when and where classrooms run out. The plan is kept in
// FILE.
data Options {
  file: cli.File,
  sample: Bool,        // start a new FILE with a made-up district
  exports: cli.File?,  // the folder for reports, in place of ./exports
}

Options is cli.Cli { file as "FILE", exports as "--exports FOLDER" }

// Nothing is written except by the two functions that take care not to write over anyone's work.
claim never uses files except [files.read, PlanFile.save, files.save_unused]

// How long the program has to finish after a signal such as SIGTERM.
const time_to_stop = 5s
const save_delay = 250ms

type Failure { message: LogLine }

// `saved_revision` is the revision of the app's plan that needs no saving.
type State { app: App, file: PlanFile, saved_revision: Int?, exports: Path }

// Pupils are counted in the autumn, so until October the latest count is last year's.
fn latest_counted_year() -> CountedYear {
  today = time.date(Clock.now())
  CountedYear.of(if today.month >= 10 { today.year } else { today.year - 1 })
    else fail Failure { message: "the computer's date is wrong: {today}" }
}

fn load(options: Options) -> State {
  (file, found) = files.open(options.file.path()) catch e {
    match e {
      io.Error(reason) => fail Failure { message: "can't read the plan: {reason}" }
      json.Error(reason) => fail Failure { message: "{options.file} doesn't hold a plan: {reason}" }
    }
  }

  if options.sample and found is not none {
    fail Failure { message: "{options.file} already holds a plan, so leave out --sample" }
  }

  start = found else if options.sample { sample.plan() } else { Plan.new(latest_counted_year()) }
  app = App.new(Figures.of(start) catch e {
    fail Failure { message: "can't project that plan: {system.unquoted_line(e.explanation())}" }
  })

  // An empty plan isn't saved until it's changed, so a mistyped name leaves no file behind.
  saved_revision: Int? = if options.sample { none } else { app.revision }
  exports: Path = if options.exports is some(folder) { folder.path() } else { "exports" }
  State { app, file, saved_revision, exports }
}

fn State.is_saved(self) -> Bool {
  // The claims on saving rest on this.
  claim result == (@saved_revision is some(saved) and saved == @app.revision)

  @saved_revision == some(@app.revision)
}

fn State.save(edit self) {
  // The plan counts as saved only once the file has taken it.
  claim if succeeds { @is_saved() } else { @saved_revision == old @saved_revision }
  claim if succeeds and not (old self).is_saved() {
    any PlanFile.save(_, saved) returned _ { identical(saved, @app.figures.plan) }
  }

  claim identical(@app.figures, old @app.figures) and @app.revision == old @app.revision

  if @is_saved() { return }
  @file.save(@app.figures.plan)
  (@saved_revision, @app.save_problem) = (@app.revision, none)
}

// After a failure the planner can work on, and the save is tried again.
fn autosave(edit state: State) {
  if not state.is_saved() and ui.every("save", save_delay) {
    state.save() catch e { state.app.save_problem = "NOT SAVED: {e}" }
  }
}

fn export(edit state: State) {
  figures = state.app.figures
  scenario = state.app.focus.scenario
  name = report.file_name(figures.plan.scenarios[scenario].name)
  page = report.page(figures.value, scenario, time.date(Clock.now()))
  path = files.save_unused(state.exports, name, "html", page.text()) catch e {
    return state.app.warn("Not exported: {e}")
  }

  state.app.tell("Exported to {path.display()}")
}

// Work that can't go in its own file goes in a new one, or failing that to standard output.
fn save_at_end(edit state: State) {
  claim if succeeds {
    state.is_saved()
  } else {
    (any files.save_unused(_, _, _, saved) returned _ {
      saved == files.encode(state.app.figures.plan)
    }) or any Console.print(line) returned _ { line == json.encode(state.app.figures.plan) }
  }

  state.save() catch e {
    contents = files.encode(state.app.figures.plan)
    rescued = files.save_unused(state.exports, "unsaved-plan", "json", contents) catch _ {
      Console.print(json.encode(state.app.figures.plan))
      fail Failure { message: "can't save the plan, so it's printed above: {e}" }
    }

    fail Failure { message: "can't save the plan, so it's in {rescued.display()}: {e}" }
  }
}

// Takes over the terminal, runs the view until it ends, and then puts the terminal back.
fn run_on_screen(edit state: State) -> ui.Ending {
  // The mouse is left to the terminal, for selecting numbers to copy.
  options = ui.Options { uses_mouse: false, uses_alt: false }
  (ending, received) = terminal.full_screen(time_to_stop, screen => with ScreenIo = screen.io() {
    ui.run(edit state, options, (edit draft, edit provider) => with ui.View = edit provider {
      view.show(edit draft.app)
      if draft.app.mode is :browsing and ui.is_pressed(:char('e'), help: "export") {
        export(edit draft)
      }

      autosave(edit draft)
    })
  })

  // If a signal stopped the program, it exits by that signal once main has returned.
  if received is some(signal) { Signals.exit_with_signal(signal) }
  ending
}

fn run_and_save(edit state: State) -> ui.Ending {
  // Changes go to be saved even if the terminal fails.
  claim save_at_end called or (fails and state.app.revision <= 0)
  claim if succeeds { state.is_saved() }

  ending = run_on_screen(edit state) catch e {
    if state.app.revision > 0 { save_at_end(edit state) }
    fail Failure { message: "can't use the terminal: {e}" }
  }

  save_at_end(edit state)
  ending
}

fn run(options: Options) -> u8 {
  claim if succeeds { run_and_save returned _ }

  var state = load(options)
  match run_and_save(edit state) {
    :quit => 0
    :interrupted => 130  // as a shell reports Ctrl-C
  }
}

fn main() -> u8 {
  options = cli.read<Options>("enrollment") catch e { return cli.report(e) }
  run(options) catch failure { io.report(1, "enrollment: {failure.message}") }
}
