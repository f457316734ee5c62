// `change`, which every edit of the plan goes through, and the edits of a single cell.
part of app

// Edits a copy of the plan, and forecasts it. If either fails, nothing has changed. Otherwise the
// planner is told any `summary`, even if the plan is as it was.
fn App.change(edit self, action: fn(edit Plan) fails Refusal, summary: Str? = none) {
  claim if fails { identical(self, old self) }
  claim if @revision > old @revision { ends_with_plan(@earlier, old @figures.plan) }

  var plan = copy @figures.plan
  action(edit plan)
  if plan == @figures.plan {
    if summary is some(done) { @tell(done) }
    return
  }

  changed = Figures.of(plan) catch e {
    fail Refusal { message: "That can't be right: {e.explanation()}." }
  }

  @earlier.push(@version(@focus, @cursor))
  if @earlier.size > max_undo { @earlier.remove(0) }
  @later.clear()
  @notices = notices.after_change(changed.plan, @figures.plan.district.period, summary)
  @figures = Frozen.of(changed)
  @revision += 1
}

// For a change that has no prompt to keep open if it's refused.
fn App.attempt(edit self, action: fn(edit Plan) fails Refusal) {
  @change(action) catch e { @warn(e.message) }
}

fn App.current_cell(self) -> Cell? {
  (try @sheet().rows.get(@cursor.row)).cells.get(@cursor.column)
}

fn App.current_field(edit self) -> Field? {
  field = @current_cell()?.field
  if field is none { @warn("Nothing can be typed here.") }
  field
}

fn App.enter(edit self, field: Field, text: Str) {
  scenario = @focus.scenario
  @change((edit plan) => field.enter(edit plan, scenario, text))
}

pub fn App.clear_cell(edit self) {
  if @current_cell()?.zone is some(place) { return @cancel_assignment(place) }
  field = @current_field() else return
  @enter(field, "") catch e { @warn(e.message) }
}

// A negative delay brings the wing forward. Its new year is entered as if typed, so it has the same
// limits.
pub fn App.delay_wing(edit self, years: Int) {
  some(:wing(at)) = @subject() else return
  opens = @figures.plan.scenarios[@focus.scenario].wings[at].opens + years
  @enter(:assumption(:wing_opens(at)), "{opens}") catch e { @warn(e.message) }
}
