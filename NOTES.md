# Notes

## Open questions

SPEC.md is a short brief, so these were decided without the owner.

- **Which stages are sensitive?** Seedling, booting and flowering are. Tillering and ripening aren't.
- **Does "served first" look ahead?** Yes. A tillering field may go short today, with water in the
  canal, because a flowering field will need that water before the next fresh tide.
- **Can a field's stage, wanted depth or loss change during a forecast?** No. The manager runs the
  command again when they do.
- **Can any pump reach any field?** No. Each field names its pump, and several may share one.
- **When is a field short?** When it ends a day below its least wanted depth. Losses are given by the
  day, so a dip that's made up later on the same day doesn't count.

## Rules that must always hold

1. Salty water is never let in: the gate is open only while the river is below the salt limit.
2. The canal never drains into the river or overflows: the gate is open only while the river is
   higher than the canal, and it stops at the full mark.
3. Every liter is in the canal, in a field or in a stated loss.
4. The turns can be carried out: a pump serves one field at a time, and only with water that's in
   the canal.
5. No turn fills a field above its greatest wanted depth.
6. Fields at sensitive stages never go shorter because the other fields were given water.
7. The first day that a field runs short is reported, and no earlier one is hidden.
