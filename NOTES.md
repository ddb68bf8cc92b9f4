# Notes

## Open questions

SPEC.md is a short brief, so these were decided without the owner.

- **Which stages are sensitive?** Seedling, booting and flowering are. Tillering and ripening aren't.
- **Does "served first" look ahead?** Yes. A tillering field may go short today, with water in the
  canal, because a flowering field will need that water before the next fresh tide.
- **Can a field's stage, wanted depth or loss change during a forecast?** No. The manager runs the
  command again when they do.
- **Can any pump reach any field?** No. Each field names its pump, and several may share one.
- **May the pumps run at night?** Yes, at any hour. A day's turns start as early as there's water.
- **When is a field short?** When it ends a day below its least wanted depth. Losses are given by the
  day, so a dip that's made up later on the same day doesn't count.

## Rules that must always hold

1. Salty water is never let in: the gate is open only while the river is below the salt limit.
2. The canal never drains into the river or overflows: the gate is open only while the river is
   higher than the canal, and it stops at the full mark.
3. Every liter is in the canal, in a field or in a stated loss.
4. The turns can be carried out: a pump serves one field at a time, and only with water that's in
   the canal.
5. No turn fills a field above its greatest wanted depth.
6. Fields at sensitive stages, taken together, never go shorter because the others were given water.
7. The first day that a field runs short is reported, and no earlier one is hidden.

## Other rules

- The gate opens for whole hours, and stays shut in the forecast's last hour, whose end is unknown.
- Salt exactly at the limit keeps the gate shut. The water already in the canal counts as fresh.
- The canal's level rises evenly with the water in it. There's no rain.
- In any hour, the pumps take only water that was in the canal as that hour started.
- Turns last whole minutes and end by midnight. Each day, a pump serves its sensitive fields first.
- A day's pumping has to fit below `max_mm` before that day's loss is taken off.
- So `max_mm` has to be above `min_mm` by a day's loss and a minute's pumping, or the file is refused.
- A field whose `min_mm` is 0 is being drained. It gets no water, is never short, and may have any
  `max_mm`.
- A field that starts above `max_mm` is left to sink by its losses, and one that starts below `min_mm`
  is short only if it's still below at the end of the day.
- A part of a day has its share of the day's loss. A dry field or an empty canal loses nothing.
- Among fields of the same priority, earlier days are served before later ones, and on each day the
  field that's furthest below `min_mm` goes first. A tie goes to the one that's listed first.
- Plans are compared by shortfall: the liters below `min_mm`, added up over fields and days. The
  sensitive fields' is compared first, and then the others'.
- Water that the gate would otherwise turn away is used to top fields up toward `max_mm`.
- Two names are the same if they differ only in capitals or in spaces at their ends.
- A gap in the forecast is refused, and so is an unknown name in the cooperative's file. Extra columns
  in the forecast are ignored.
- Numbers far beyond any real cooperative's are refused, by the ranges in src/units.stet.
