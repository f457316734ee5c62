// Pasting a block of cells from a spreadsheet.
part of app

fn enter_each(edit plan: Plan, scenario: Size, entries: [Entry]) {
  for entry in entries {
    entry.field.enter(edit plan, scenario, entry.text) catch e {
      fail Refusal { message: "{entry.place}: {e.message}" }
    }
  }
}

// The block's top left goes at the cursor. It's one change, so either all of it goes in or none
// does.
pub fn App.paste(edit self, text: Str) {
  scenario = @focus.scenario
  {
    entries = @sheet().fields_under(@cursor, typed.block(text))
    summary = "Pasted {entries.size.with_noun("cell", "cells")}."
    @change((edit plan) => enter_each(edit plan, scenario, entries), summary)
  } catch e {
    return @warn("Nothing was pasted. {e.message}")
  }

  @move(0, 0)
}
