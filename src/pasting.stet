// Pasting a block of cells from a spreadsheet.
part of app

// Enters a block that was copied from a spreadsheet, with its top left at the cursor. It's one
// change, so either all of it goes in or none does.
pub fn App.paste(edit self, text: Str) {
  entries = @sheet().fields_under(@cursor, typed.block(text)) catch e { return @warn(e.message) }
  scenario = @focus.scenario
  @change(
    (edit plan) => for entry in entries {
      entry.field.enter(edit plan, scenario, entry.text) catch e {
        fail Refusal { message: "{entry.place}: {e.message}" }
      }
    }
  ) catch e {
    return @warn("Nothing was pasted. {e.message}")
  }

  done = "Pasted {entries.size.with_noun("cell", "cells")}."
  if @notices.is_empty() { @tell(done) } else { @notices[0].text.insert(0, "{done} ") }
  @move(0, 0)
}
