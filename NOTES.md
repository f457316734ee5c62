# Notes

## Open questions about the spec
- **Is a grade's growth learned for the district, or for each neighborhood?** The spec says "each grade". Neighborhoods differ, and the question is *where* rooms run out, so a neighborhood uses its own rate once that rests on 30 pupils, and the district's until then.
- **Do expected intakes already include new housing?** They're taken not to, so the kindergartners of new homes are added on top. A planner whose intakes include them should set kindergarten's pupils per 1,000 homes to 0.
- **What does the board want to receive?** It gets one printable web page for each scenario.

## Rules that must always hold
1. Reassigning a neighborhood never changes the district's total number of pupils. Every pupil is counted once, at a school or as having none.
2. Rooms are counted separately for each grade, rounding up. No class is over its limit, and no room is asked for that isn't needed.
3. An overtyped projection carries into that group's later years. It leaves earlier years, and every other group, alone.
4. A shortage is never hidden: not by spare rooms at another school, nor by an extension that hasn't opened.
5. The shortages on the screen, and in an export, are those of the plan as it stands now.
6. Trying something in one scenario doesn't change another.
7. A planner's work isn't lost or overwritten without a word.
