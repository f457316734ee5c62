# Notes

## Rules that must always hold
1. Reassigning a neighborhood never changes the district's total number of pupils, whoever stays to finish. Before rounding, every pupil is counted exactly once, at a school or as having none.
2. Rooms are counted separately for each grade, rounding up. No class is over its limit, and no room is asked for that isn't needed.
3. An overtyped projection carries into that group's later years. It leaves earlier years, and every other group, alone.
4. A shortage is never hidden: not by spare rooms at another school, nor by an extension that hasn't opened.
5. The shortages on the screen, and in an export, are those of the plan as it stands now.
6. Trying something in one scenario doesn't change another.
7. A planner's work isn't lost or overwritten without a word.
8. Rounding moves a school's grade by half a pupil at most, however many neighborhoods feed it.
9. A staying group is taught just where it would be without that move, if that gives it a school. Letting it stay changes no other group's school.
10. Zones never shows a row as wholly at a school when it isn't.
11. Changing a reassignment's year changes no other row of Zones and no other scenario, and no year before the earlier of its old and new years. Rule 1 holds for it too.
12. What a planner types goes into the cell where it was typed, and no other.
13. No notice or warning hides another, or the verdict.

## Other rules
- Grades run from K to the district's last, which is 12 at most. Pupils leave after it. A year is named for its autumn, so 2026 is 2026-27.
- A new plan has five counted years, ending with the latest whose October has come. It has classes of 25, and 30 pupils in each grade from 1,000 new homes.
- A blank count isn't a zero, and teaches no rate. In the last counted year it's projected as 0, with a warning on the screen and in the export.
- A neighborhood has no pupils in a year if each taught grade is 0 or blank. Homes in the first counted year change nothing, since no step leads into it.
- If the whole district has nothing to learn a rate from, the rate is 100%.
- A blank intake repeats the year before it, starting from the last counted kindergarten. An overtyped kindergarten is one group, and doesn't repeat.
- Groups are carried in thousandths of a pupil, and drop what's below that each time that they move up. Less than half a pupil with no school in a grade rounds to none, and brings no warning.
- Enter on a projected number, and then any key that accepts it, fixes it as an overtype. An overtype stays when the history or the housing changes.
- Intakes, homes, overtypes, assignments and wings keep their years when another year is counted. Intakes and overtypes of a counted year are then ignored, its homes only go into the rates, and assignments and wings still hold. Counts outside the counted years are kept, and not used.
- The notices to check homes and intakes come, in that order, whenever the last counted year moves forward: by typing, pasting, undo or redo. They stay until the next key. Pairs are in the order of the scenarios, and then of the neighborhoods. A year with 0 homes doesn't count, nor does an intake beyond the ten projected years.
- A reassignment moves those grades' pupils from its year on, but for any that it lets stay, and replaces what was planned for them from then. It doesn't change the neighborhood's rates. In the first projected year, grades with no assignment in effect take their school for all earlier years too. An assignment to a school that no longer teaches them is still in effect. A choice that would change no group's school in any year changes nothing.
- Choosing a phased assignment's own school in the year that it begins keeps who stays, and still replaces what was planned after it.
- `f` opens on who stays now. The upper part of a split row can have more staying than `f` offers, and then it opens on the longest run.
- Undoing or redoing `<` or `>` puts the cursor where the key was pressed, and not in the assignment's new year.
- » marks every year of a phased assignment, even after the last group has finished. A row has none if all who stay are above its grades, or if no earlier assignment is left.
- Who's where is also said when a whole row is still at its old school, as in "3-5 at Oak", and when part of it has none, as in "4 with no school, 5 at Oak". On the screen it takes the hint's place.
- "Pupils moved" counts a group that's sent to a school that no longer teaches its grade. In a Rooms table that's cut short below another, it's the last row in view.
- If an assignment is canceled, or its school is removed, the one from an earlier year carries on, for groups that a later move lets stay too. What it replaced doesn't come back, except by undo. Two assignments in a row to one school look like one, and take a Del each.
- Pupils whose grade has no school, or whose school no longer teaches it and who aren't staying at another, stay in the total and are shown as having no school. They need no rooms until they have one.
- A new school or wing starts with no rooms. A new neighborhood starts with no school, in every scenario.
- A typed count is at most 99,999, and so is a projected grade of one neighborhood. A change that would take any scenario past that is refused. A class holds 1 to 999, and years run from 1900 to 2999.
- Two schools, neighborhoods or scenarios can't be given the same name, whatever its case. That isn't checked in a file that was edited by hand.
- Any key but a letter, a space or a command starts an entry, so -200 and .5 are refused.
- Page Up and Page Down accept a cell's entry too, and move ten rows. Home and End move within its text. Only Enter accepts a name.
- The verdict, each warning, a failed save and each notice have up to three lines of their own. The warnings are about pupils with no school, blank counts and entering grades, in that order. On the screen, the last of those and the notices about homes and intakes cut a name to 50 columns.
- In cutting a name, a table compares it with all its other rows' names, even those that are out of sight. On Zones, the grades before a name don't count, and the schools in the cells are compared with each other. An export has names in full.
- On Zones, the spare width is what the neighborhoods' full names and the ten years leave. A cell is widened just until its school differs from the others, with the earliest to end first, and not at all if that won't fit. A list of schools widens to show in full those that begin alike, as far as the terminal allows.
- A paste goes in whole or not at all. The last 100 changes can be undone, until the program ends. Undo and redo go to where the change was made.
- A change is saved within about a quarter of a second. If something else has changed the file, or the disk fails, the screen says so and the file is left alone. What's still unsaved at the end goes to unsaved-plan.json in the exports folder, or failing that is printed, and the exit code is 1.
- An export's table of past homes follows the neighborhood's projection, and has just the counted years with more than 0.
- An export never replaces a file. A second one is named NAME-2.html, and so on.
