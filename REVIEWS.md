# Reviews

## 2027-01-08, after `<` and `>` came to Zones
**No bug found.** There's one blemish, and five things for the owner to decide.

### What was tried
All of it was in the built program, on a terminal.
- 60 random sessions of reassigning, phasing, delaying, canceling, splitting rows, changing counts and years, and adding and removing things. Every scenario's exported Rooms table matched a model written for this review, also after reopening. Each of 142 delays changed one scenario alone, and the opposite key brought its figures back. Undoing everything gave back the first plan.
- 180,000 random keys, and terminals from 1 by 1 to 200 by 60. Nothing panicked.
- Saving: two windows, four signals, Ctrl-C and a closed terminal just after a change, links, a missing folder, and a file that was moved, cut short, empty, doubled or misspelled. No change was lost.
- Pasting twice and into a prompt, and names with HTML, slashes, emoji, Chinese and Persian.
- 1,000 neighborhoods, 201 schools and 10 scenarios. A change took under 0.2 s, and the program used about 120 MB.

The export's layout wasn't seen in a browser.

### For the owner to decide
Each follows README.md or NOTES.md, but could hurt a planner. In 2, 3 and 4, the district is K-5, with 20 in every count and classes of 25, and North starts at Oak.

1. **An assignment that can't be seen blocks `<` and `>`.** In the sample, press Enter twice on Mill Pond's K-5 in 2027, while it has a move to Lincoln from 2029. The move goes without a word, and the row reads Oakwood throughout. Make the move again, and press `<` twice. The second is refused with "This row has another assignment from 2027.", though Zones shows none. Taking a move back by choosing the old school, in place of Del, leaves such an assignment too. Del on that year clears it. Should Zones show these, or not keep them?
2. **A split row can send children back, and "Pupils moved" doesn't say so.** Send North to Elm from 2029, let 1-5 stay, and add a K-2 school. Press `<` on North's K-2. The kindergartners of 2028 spend three years at Elm and go to Oak in 2031, and nobody is reported as moved. README.md warns of this, but the screen doesn't. Should it, and should the board's count include them?
3. **`f` and Enter can change who stays, with nothing else chosen.** Split the row as in 2, and press `f` and Enter on North's 3-5. All of 3-5 were staying, but the list opens on "Grades 4-5". So 20 pupils are moved in 2029, and Elm needs up to three more rooms in a year. No option puts it back, though undo does. Should `f` offer what's there now?
4. **Correcting a first school counts as a move.** Give a neighborhood with no school Oak in 2027, and then choose Elm in the same cell. "Pupils moved" is 100 in 2027, though Oak was only a slip. Del or undo before the second choice avoids that. Should the correction replace the first choice?
5. **A district that doesn't start at kindergarten empties out, with no warning.** Count 0 in K-8 and 60 in each of 9-12, every year, at a school of 10 rooms. It needs 12 today, but is projected to have 180, 120, 60 and then 0 pupils, and the verdict is "No school runs short through 2036." The same happens with 0 in K and 50 in each of 1-5. The planner has to overtype the entering grade in every year. Should there be a first grade, or a warning?

### A blemish
With 260,000 pupils and 201 schools at 80 by 24, the Rooms table below Zones labels its last row "Pupils mov…", which is meant to stay whole. That table also loses 2036 and Short, and can't be scrolled there.
