# Notes

## Rules that must always hold
1. Reassigning a neighborhood never changes the district's total number of pupils, whoever stays to finish. Before rounding, every pupil is counted exactly once, at a school or as having none.
2. Rooms are counted separately for each grade, rounding up. No class is over its limit, and no room is asked for that isn't needed.
3. An overtyped projection carries into that group's later years. It leaves earlier years, and every other group, alone.
4. A shortage is never hidden: not by spare rooms at another school, nor by an extension that hasn't opened.
5. The shortages on the screen, and in an export, are those of the plan as it stands now.
6. Trying something in one scenario doesn't change another.
7. A planner's work isn't lost or overwritten without a word.
8. Rounding moves a school's grade by half a pupil at most, however many neighborhoods feed it.
9. A staying group is taught just where it would be without that move, if that gives it a school. Letting it stay changes no other group's school.
10. Zones never shows a row as wholly at a school when it isn't.
11. Changing a reassignment's year changes no other row of Zones and no other scenario, and no year before the earlier of its old and new years. Rule 1 holds for it too.
12. What a planner types goes into the cell where it was typed, and no other.
13. No notice or warning hides another, or the verdict.

## Other rules
**The plan**
- Grades run from K to the district's last, which is 12 at most. Pupils leave after it.
- A new plan has five counted years, ending with the latest whose October has come. It has classes of 25, and 30 pupils in each grade from 1,000 new homes. A new school or wing starts with no rooms, and a new neighborhood with no school in any scenario.
- A typed count is at most 99,999, and so is a projected grade of one neighborhood. A change that would take any scenario past that is refused. A class holds 1 to 999, and years run from 1900 to 2999.
- Two schools, neighborhoods or scenarios can't be given the same name, whatever its case. That isn't checked in a file that was edited by hand.
- Everything keeps its year when another year is counted. Intakes and overtypes of a counted year are then ignored, its homes only go into the rates, and assignments and wings still hold. Counts outside the counted years are kept, and not used.

**The projection**
- A blank count isn't a zero, and teaches no rate. Nor does the step from a year in which each of a neighborhood's taught grades is 0 or blank. In the last counted year, a blank is projected as 0, with a warning.
- In learning a rate, each count that a group moved up into loses the pupils that its year's homes bring to that grade, by the scenario's own figures, stopping at 0. The count that it moved up from stays whole, as does the one that the projection starts from. So homes in the first counted year change nothing.
- A neighborhood whose own rate rests on no pupils adds nothing to the district's, and any other adds all its steps. If the whole district has nothing to learn from, the rate is 100%.
- A blank intake repeats the year before it, starting from the last counted kindergarten. An overtyped kindergarten is one group, and doesn't repeat. An overtype stays when the history or the housing changes.
- Groups are carried in thousandths of a pupil, and drop what's below that each time that they move up. Halves round up, and every total of pupils is the sum of its rounded grades.
- Pupils whose grade has no school, or whose school no longer teaches it and who aren't staying at another, stay in the total and need no rooms. They're shown as having no school, unless they round to none.

**Zones**
- A school that's chosen in the first projected year, for grades with no assignment in effect, covers all earlier years too. An assignment to a school that no longer teaches them is still in effect. A choice that would change no group's school in any year changes nothing, and no choice changes a rate.
- Del, `f`, `<` and `>` act on the assignment that's in effect under the cursor, for that row's grades alone. If it's canceled, or its school is removed, the one from an earlier year carries on, for groups that a later move lets stay too. What it replaced doesn't come back, except by undo. Overruled assignments in a file are dropped when it's opened.
- `f` offers nobody, or a run of the row's top grades, counted in the year that the assignment begins. The lowest grade always moves, and there has to be an earlier assignment. It opens on who stays now, or on the longest run if more are staying.
- A group stays whole, with its overtypes and the pupils who join it, and only while it's in the row's grades. If a school's grades split the row, the same groups stay.
- A later reassignment takes everyone, unless it too lets them finish. That includes choosing the same school in a later year. Choosing it in the assignment's own year keeps who stays, and still replaces what was planned after it.
- `<` and `>` count the staying grades in the new year, and take the cursor there. They're refused, with the reason, if the row has no assignment there or none before that one, if the old or the new year isn't projected, or if another of the row's assignments begins in the new year.
- » marks every year of a phased assignment, even after the last group has finished. A row has none if all who stay are above its grades, or if no earlier assignment is left.
- When the cursor's row isn't all at the school that its cell shows, who's where takes the hint's place, as in "K-2 at Elm, 3-5 at Oak", "3-5 at Oak" or "4 with no school, 5 at Oak". The export lists every such row and year.
- "Pupils moved" uses each group's size in the year of the move. It leaves out kindergartners, those going up to another school anyway and those getting a first school, but counts a group that's sent to a school that no longer teaches its grade. If any year has some, it's the last row of the Rooms table, even one that's cut short below another.

**Typing and undo**
- Any key but a letter, a space or a command starts an entry, so -200 and .5 are refused. K starts one too, for kindergarten. Enter opens the cell's own text, and accepting a projected number unchanged fixes it as an overtype. A refused entry stays open, and says why.
- Besides Enter, the arrows, Tab and Shift-Tab accept a cell's entry and move one cell, and Page Up and Page Down ten rows, stopping at the table's edge. Home and End move within the text, as do Left and Right if Enter opened it. Only Enter accepts a name.
- A paste goes in whole or not at all. It's one change, and so is each press of `<` or `>`. The last 100 changes can be undone, until the program ends. Undo and redo put the cursor where it was when the change was made.

**Messages and names**
- The verdict, each warning, a failed save and each notice have up to three lines of their own. The warnings are about pupils with no school, blank counts and entering grades, in that order, and are in the export too. No message changes a figure.
- A neighborhood's entering grade is the lowest taught grade with pupils in any counted year. There's a warning if it's above K, the neighborhood has 30 or more pupils in the last counted year, and the scenario shows 0 for it in a projected year where it isn't overtyped. It names the first such neighborhood and its first such year, and counts the others.
- When the last counted year moves forward over a year with homes, by typing, pasting, undo or redo, a notice says that they're taken as built. A second follows if that neighborhood has a typed intake in the ten projected years. Each names the first scenario and neighborhood, in the order of the scenarios and then of the neighborhoods, and counts the other pairs. Notices stay until the next key. A year with 0 homes brings none, nor does typing homes into History.
- A table cuts a long name at its end, or in the middle if it would look like another row's, even one that's out of sight. On Zones, the grades before a name don't count, and the schools in the cells are compared with each other. The notices about homes and intakes, and the warning about entering grades, cut a name in the middle to 50 columns. An export has names in full.
- Zones widens a cell just until its school differs from the others, with the earliest to end first, if that fits in what the neighborhoods' full names and the ten years leave. A list of schools widens to show in full those that begin alike, as far as the terminal allows.

**Files**
- A change is saved within about a quarter of a second. If something else has changed the file, or the disk fails, the screen says so and the file is left alone. What's still unsaved at the end goes to unsaved-plan.json in the exports folder, or failing that is printed, and the exit code is 1.
- A second export is named NAME-2.html, and so on. In an export, a neighborhood's projection is followed by its homes in the counted years that have more than 0.
