// `change`, which every edit of the plan goes through, and the edits of a single cell.
part of app

// This leaves room in a notice for two names, and the words around them.
const max_notice_name_columns = 50

// Names each neighborhood and scenario that has such an outlook, as in "North in Baseline".
fn pairs_where(plan: Plan, holds: fn(Outlook) -> Bool) -> List<Text> {
  var pairs = List<Text>()
  for scenario in plan.scenarios {
    for at, expected in scenario.outlooks {
      if not holds(expected) { continue }
      area = names.cut_middle(plan.district.neighborhoods[at].name, max_notice_name_columns)
      pairs.push("{area} in {names.cut_middle(scenario.name, max_notice_name_columns)}")
    }
  }

  pairs
}

fn first_and_others(pairs: [Text]) -> Text? {
  first = try pairs.first()
  if pairs.size == 1 {
    first
  } else {
    "{first}, and {(pairs.size - 1).with_noun("other", "others")}"
  }
}

// Points out the homes and intakes to check, if the last counted year has moved on from `before`.
fn counting_notices(plan: Plan, before: Period) -> List<Cell> {
  now = plan.district.period
  var texts = List<Text>()

  built = pairs_where(plan, expected => expected.has_homes_to_check(before, now))
  if first_and_others(built) is some(pairs) {
    comma = if built.size > 1 { "," } else { "" }
    advice = "If they weren't, correct them under History."
    texts.push("Homes for {pairs}{comma} are now taken as built through {now.last}. {advice}")
  }

  outdated = pairs_where(plan, expected => expected.has_intakes_to_check(before, now))
  if first_and_others(outdated) is some(pairs) {
    reason = "They must now cover the homes built through {now.last}."
    texts.push("Check the intakes for {pairs}. {reason}")
  }

  texts.map(text => Cell { text, tone: :short })
}

// Edits a copy of the plan, and forecasts it. If either fails, nothing has changed.
fn App.change(edit self, action: fn(edit Plan) fails Refusal) {
  claim if fails { identical(self, old self) }
  claim if @revision > old @revision { ends_with_plan(@earlier, old @figures.plan) }

  var plan = copy @figures.plan
  action(edit plan)
  if plan == @figures.plan { return }
  changed = Figures.of(plan) catch e {
    fail Refusal { message: "That can't be right: {e.explanation()}." }
  }

  @earlier.push(@version(@focus, @cursor))
  if @earlier.size > max_undo { @earlier.remove(0) }
  @later.clear()
  @notices = counting_notices(changed.plan, @figures.plan.district.period)
  @figures = Frozen.of(changed)
  @revision += 1
}

// For a change that has no prompt to keep open if it's refused.
fn App.attempt(edit self, action: fn(edit Plan) fails Refusal) {
  @change(action) catch e { @warn(e.message) }
}

fn App.current_cell(self) -> Cell? {
  (try @sheet().rows.get(@cursor.row)).cells.get(@cursor.column)
}

fn App.current_field(edit self) -> Field? {
  field = @current_cell()?.field
  if field is none { @warn("Nothing can be typed here.") }
  field
}

fn App.enter(edit self, field: Field, text: Str) {
  scenario = @focus.scenario
  @change((edit plan) => field.enter(edit plan, scenario, text))
}

pub fn App.clear_cell(edit self) {
  if @current_cell()?.zone is some(place) { return @cancel_assignment(place) }
  field = @current_field() else return
  @enter(field, "") catch e { @warn(e.message) }
}

// A negative delay brings the wing forward. Its new year is entered as if typed, so it has the same
// limits.
pub fn App.delay_wing(edit self, years: Int) {
  some(:wing(at)) = @subject() else return
  opens = @figures.plan.scenarios[@focus.scenario].wings[at].opens + years
  @enter(:assumption(:wing_opens(at)), "{opens}") catch e { @warn(e.message) }
}
