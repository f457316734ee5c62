// Undo and redo, which go back and forth among whole plans.
part of app

// How many changes can be undone.
const max_undo = 100

// A plan, and where the cursor was when it was changed.
data Version { plan: Frozen<Plan>, focus: Focus, cursor: Cursor }

fn App.version(self, focus: Focus, cursor: Cursor) -> Version {
  Version { plan: Frozen.of(@figures.plan), focus, cursor }
}

spec fn ends_with_plan(versions: [Version], plan: Plan) -> Bool {
  versions.last() is some(version) and identical(version.plan.value, plan)
}

// Goes back to where the change was made, so that the planner sees it undone or redone.
fn App.restore(edit self, version: Version) {
  restored = Figures.of(version.plan.value) catch _ { panic("this plan was forecast before") }
  @notices = notices.after_change(restored.plan, @figures.plan.district.period)
  (@figures, @focus, @cursor) = (Frozen.of(restored), version.focus, version.cursor)
  @revision += 1
  @keep_focus_in_plan()
}

pub fn App.undo(edit self) {
  claim if (old @earlier).is_empty() {
    identical(@figures, old @figures)
  } else {
    ends_with_plan(old @earlier, @figures.plan) and ends_with_plan(@later, old @figures.plan)
  }

  version = @earlier.pop() else return @warn("There's nothing to undo.")
  @later.push(@version(version.focus, version.cursor))
  @restore(version)
}

pub fn App.redo(edit self) {
  claim if (old @later).is_empty() {
    identical(@figures, old @figures)
  } else {
    ends_with_plan(old @later, @figures.plan) and ends_with_plan(@earlier, old @figures.plan)
  }

  version = @later.pop() else return @warn("There's nothing to redo.")
  @earlier.push(@version(version.focus, version.cursor))
  @restore(version)
}
