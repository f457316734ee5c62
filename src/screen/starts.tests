// The states that these tests start from.
import ../app { App }
import ../figures { Figures }
import ../helpers { north_and_south, steady_plan }
import ../keyboard { down }
import ../plan { Plan }
import ../sample
import ../units { Count }
import ./driver { pick, press }

pub fn app_of(take plan: Plan) -> App { App.new(Figures.of(plan)) }

pub fn sample_app() -> App { app_of(sample.plan()) }

// The cursor is on North's kindergarten in 2022.
pub fn north_history() -> App {
  var app = app_of(north_and_south())
  app.open(:history)
  app
}

// North is sent to Elm from 2029, with nobody staying.
pub fn moved_north() -> App {
  var app = app_of(north_and_south())
  _ = pick(edit app, "\r", 0, 2029, "Elm")
  app
}

// North is sent to Elm from 2029, with grades 1-5 staying.
pub fn phased_north() -> App {
  var app = moved_north()
  _ = pick(edit app, "f", 0, 2029, "Grades 1-5")
  app
}

// Twenty neighborhoods just fill Oak, and then each gains 0.48 of a pupil in every grade.
pub fn twenty_small_neighborhoods() -> App {
  var plan = steady_plan(List.filled(20, Count(5)))
  for at in 0..20 { plan.enter_assumption(0, :new_homes(at, 2027), "16") }
  app_of(plan)
}

// Each grade has 24 pupils, and 300 homes bring it 9 more in 2027.
pub fn before_an_estate() -> App {
  var app = app_of(steady_plan([24]))
  _ = press(edit app, "p{down}300\r")
  app
}
