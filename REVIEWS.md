# Reviews

## 2027-01-08, after `<` and `>` came to Zones
**No bug found.** There's one blemish, and five things for the owner to decide.

### What was tried
All of it was in the built program, on a terminal.
- 60 random sessions of reassigning, phasing, delaying, canceling, splitting rows, changing counts and years, and adding and removing things. Every scenario's exported Rooms table matched a model written for this review, also after reopening. Each of 142 delays changed one scenario alone, and the opposite key brought its figures back. Undoing everything gave back the first plan.
- 180,000 random keys, and terminals from 1 by 1 to 200 by 60. Nothing panicked.
- Saving: two windows, four signals, Ctrl-C and a closed terminal just after a change, links, a missing folder, and a file that was moved, cut short, empty, doubled or misspelled. No change was lost.
- Pasting twice and into a prompt, and names with HTML, slashes, emoji, Chinese and Persian.
- 1,000 neighborhoods, 201 schools and 10 scenarios. A change took under 0.2 s, and the program used about 120 MB.

The export's layout wasn't seen in a browser.

### For the owner to decide
Each follows README.md or NOTES.md, but could hurt a planner. In 2, 3 and 4, the district is K-5, with 20 in every count and classes of 25, and North starts at Oak.

1. **An assignment that can't be seen blocks `<` and `>`.** In the sample, press Enter twice on Mill Pond's K-5 in 2027, while it has a move to Lincoln from 2029. The move goes without a word, and the row reads Oakwood throughout. Make the move again, and press `<` twice. The second is refused with "This row has another assignment from 2027.", though Zones shows none. Taking a move back by choosing the old school, in place of Del, leaves such an assignment too. Del on that year clears it. Should Zones show these, or not keep them?
2. **A split row can send children back, and "Pupils moved" doesn't say so.** Send North to Elm from 2029, let 1-5 stay, and add a K-2 school. Press `<` on North's K-2. The kindergartners of 2028 spend three years at Elm and go to Oak in 2031, and nobody is reported as moved. README.md warns of this, but the screen doesn't. Should it, and should the board's count include them?
3. **`f` and Enter can change who stays, with nothing else chosen.** Split the row as in 2, and press `f` and Enter on North's 3-5. All of 3-5 were staying, but the list opens on "Grades 4-5". So 20 pupils are moved in 2029, and Elm needs up to three more rooms in a year. No option puts it back, though undo does. Should `f` offer what's there now?
4. **Correcting a first school counts as a move.** Give a neighborhood with no school Oak in 2027, and then choose Elm in the same cell. "Pupils moved" is 100 in 2027, though Oak was only a slip. Del or undo before the second choice avoids that. Should the correction replace the first choice?
5. **A district that doesn't start at kindergarten empties out, with no warning.** Count 0 in K-8 and 60 in each of 9-12, every year, at a school of 10 rooms. It needs 12 today, but is projected to have 180, 120, 60 and then 0 pupils, and the verdict is "No school runs short through 2036." The same happens with 0 in K and 50 in each of 1-5. The planner has to overtype the entering grade in every year. Should there be a first grade, or a warning?

### A blemish
With 260,000 pupils and 201 schools at 80 by 24, the Rooms table below Zones labels its last row "Pupils mov…", which is meant to stay whole. That table also loses 2036 and Short, and can't be scrolled there.

## 2027-01-08, a second look at the same program
**One small bug, in how names are shown.** No figure broke a rule, and no save was lost. There are six more things for the owner to decide.

### What was tried
All of it was in the built program, under tmux.
- A plan's later life: counting a year whose homes weren't built, canceling a move that has happened, closing a school, and README.md's exception for a removed school, which works as it says.
- Typing as in a spreadsheet. Pasting blank rows and cells, Windows line ends, a byte-order mark, 900,000 cells, and without the terminal's paste marks.
- Names that are nearly the same, in the tables and the dialogs, at 80 and 200 columns.
- Saving while keys keep coming or a dialog is open, and the file's permissions. An exports folder that's a file, a link, nested, moved or removed. Opening a rescued plan. Piped input and output, and four plain terminal settings.
- 1,000 neighborhoods and 10 scenarios with every projected cell typed (a 60 MB file), with mistyped years, and while saving fails. No change took a second.

The export's layout still hasn't been seen, since there was no browser.

### The bug
**A wider terminal doesn't tell apart schools that look alike on Zones.**
- **Input:** North goes to "Eastside Elementary", and South to "Eastgate Elementary". Send both to Oak from 2028, the second projected year, and look at Zones on a terminal of 200 by 50.
- **Right answer:** the two cells for 2027 differ. README.md says "Names that still look alike need a wider terminal", and over 120 columns are empty.
- **What it did:** both read "Ea…ry".

The list of schools, from Enter on Zones or `a` on Wings, does the same with very long names. "Dr. Martin Luther King Jr. Elementary School, North Campus" and its "South Campus" both read "Dr. Martin Luther King Jr. Elementary School…", at 80 columns and at 200. The planner can only go by their order.

### For the owner to decide
None breaks README.md or NOTES.md, but each could hurt a planner. Unless it says otherwise, the district is K-5, counted from 2022 to 2026, with classes of 25. North and South have 20 in every count, and go to Oak, which has 9 rooms.

1. **Homes that were planned and never built can hide a shortage.** Have North alone, with 26 in every count, so that Oak is short by 3. Plan 300 homes for 2027, and then count 2027 at 26 again. Every rate falls to 93.1%, and the verdict is "No school runs short through 2037." Nothing asks whether the homes were built. The 300 is now only under History, and nowhere in the export. Should counting a year with homes always bring a notice, and should the board see past homes?
2. **A paste with empty lines between its rows lands on the wrong grades.** Put three rows of two counts, with Windows line ends, in a tmux buffer, and paste them on North's kindergarten in 2025. tmux turns each line end into two. The rows go to K, 2 and 4, the 2025 counts of grades 1, 3 and 5 are erased, and the screen says "Pasted 9 cells." Should a block whose rows differ in length be refused?
3. **Down and Tab are ignored while typing, so two numbers become one.** On History, type 25, Down, 30 and Enter, as in a spreadsheet. The first cell becomes 2530, and the one below doesn't change. Should those keys accept the entry and move?
4. **Closing a school by removing it moves nobody.** Send North to Elm and South to Ash from 2027, and "Pupils moved" is 200. Remove Oak, which is now empty, and that row goes, though the same children change school. Should the removal warn of that?
5. **Del cancels a move that has already happened.** Send North to Elm from 2029, and count through 2029. `<` says "This move has already happened", but Del puts North at Oak in 2030, with no notice and nobody moved. Should it warn, or count them?
6. **Pupils from outside the district inflate small neighborhoods.** In a K-12 district, count a neighborhood of transfers at 0 in K-8 and 60 in each of 9-12, beside two with 5 and 20 in every count. The district's rate into grade 9 is 340%, so the one that always had 5 gets 17, and grows from 65 pupils to 113. Should a group of 0 teach the district's rate?
