// Asking the planner for a line of text, or for a choice from a list, and acting on the answer.
part of app

// A line of text that's being typed.
pub data Prompt { title: Text, text: Text, purpose: Purpose, opening: Opening }
pub type Purpose = entry(Field) | new_neighborhood | new_school | new_scenario

// How a prompt was opened, which decides the keys that leave it.
pub type Opening = for_name | over_cell | inside_cell

// Starts typing into the cell under the cursor: over its text if there's a first key, or else at
// its end.
pub fn App.edit_cell(edit self, first_key: Char? = none) {
  if @current_cell()?.zone is some(place) { return @choose_school(place) }
  field = @current_field() else return
  sheet = @sheet()
  row = sheet.rows[@cursor.row]
  title = sheet.place(@cursor.row, @cursor.column)
  text = if first_key is some(key) { "{key}" } else { row.cells[@cursor.column].text }
  opening: Opening = if first_key is none { :inside_cell } else { :over_cell }
  @mode = :typing(Prompt { title, text, purpose: :entry(field), opening })
}

fn App.ask_name(edit self, title: Str, purpose: Purpose, text: Str = "") {
  @mode = :typing(Prompt { title, text, purpose, opening: :for_name })
}

// A refused entry stays on the screen, to be corrected. `offset` is how far down and right the
// cursor goes from an accepted one, in place of its field's next cell.
pub fn App.submit(edit self, offset: (Int, Int)? = none) {
  :typing(prompt) = copy @mode else return
  @accept(prompt, offset) catch e { return @warn(e.message) }
  @mode = :browsing
}

fn App.accept(edit self, prompt: Prompt, offset: (Int, Int)?) {
  match prompt.purpose {
    :entry(field) => {
      @enter(field, prompt.text)
      (down, right) = offset else field.next_cell()
      @move(down, right)
    }
    :new_neighborhood => @add_neighborhood(prompt.text)
    :new_school => @add_school(prompt.text)
    :new_scenario => @add_scenario(prompt.text)
  }
}

// A list of options, of which one is being picked.
pub data Choice { title: Text, question: Text? = none, options: List<Option>, selected: Size }
pub data Option { label: Text, action: Action }

pub type Action =
  | reassign(ZoneCell, school: Size)
  | let_stay(ZoneCell, lowest: Grade?)
  | add_wing(school: Size)

fn school_option(school: School, action: Action) -> Option {
  Option { label: "{school.name} ({school.grades.name()})", action }
}

pub fn App.accept_choice(edit self) {
  :choosing(choice) = replace(edit @mode, :browsing) else return
  match choice.options[choice.selected].action {
    :reassign(place, school) => @reassign(place, school)
    :let_stay(place, lowest) => @let_stay(place, lowest)
    :add_wing(school) => @add_wing(school)
  }
}
