// The state of the interface, and what the user can do to it.
import ./sheet { Cell, Cursor, Row, Sheet }
import ./units { ClassLimit, grade_count, grade_title }

pub data App {
  class_limits: [ClassLimit; grade_count] = [25; grade_count],
  cursor: Cursor = Cursor {},
}

pub fn App.new() -> App { App {} }

pub fn App.sheet(self) -> Sheet {
  Sheet {
    title: "Class size limits",
    corner: "Grade",
    columns: ["Class size limit"],
    rows: List.filled_by(grade_count, grade => Row {
      label: grade_title(grade),
      cells: [Cell { text: "{@class_limits[grade]}" }],
    }),
  }
}

pub fn App.move(edit self, down: Int, right: Int) { @cursor = @sheet().moved(@cursor, down, right) }
