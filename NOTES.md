# Notes

## Rules that must always hold

1. Salty water is never let in: the gate is open only while the river is below the salt limit.
2. The canal never drains into the river or overflows: the gate is open only while the river is
   higher than the canal, and it stops at the full mark. From the planned level at Open, a gate that's
   wide open can't lift the canal above that mark in any minute that HOLD THE CANAL leaves out. The
   keeper shuts the gate once a row's `Liters` are in, so the next Open finds it no fuller than planned.
   If the forecast and the plan are kept to, that keeper never has the gate open with the river below
   the canal, and still gets each row's liters by Close.
3. Every liter is in the canal, in a field or in a stated loss.
4. The turns can be carried out: a pump serves one field at a time, and only with water that's in
   the canal.
5. No turn fills a field above its greatest wanted depth.
6. Fields at sensitive stages, taken together, never go shorter because the others were given pump
   time or water. They're never shorter than in the plan for a file that lists only them.
7. The first day that a field runs short is reported, and no earlier one is hidden. No sensitive field
   dries out unreported, so one with a `min_mm` of 0 is refused.
8. No plan's shortfall is worse than from either of these, within the same limits on the pumps. This
   outranks serving the driest field first.
   - Giving stored water out only as it's needed, driest field first. Water may be held back for the
     sensitive fields, or they may only go first each day. It may be pumped only on the day of need,
     or on earlier days too.
   - Simply filling the fields as early and as full as the rules allow. That may go in rounds of an hour
     or a day, as listed or driest first, with sensitive fields first in each round or for the whole
     forecast.
9. HOLD THE CANAL lists no minute that doesn't need the keeper, by the three conditions in README.md.
10. No pump runs outside its hours, in an outage, or beyond its daily limit.
11. Every figure that's printed follows from the turns that are printed.
12. Before turns are lengthened, no field keeps minutes that it can spare, if they'd lessen the shortfall
    of another field on its pump, within that field's `max_mm`.

## Other rules

Who gets the water:

- Sensitive fields have the first call on water, pump time and spare minutes for the whole forecast. So a
  tillering field may go short today, with water in the canal that a flowering one will need before the
  next fresh tide. If they'd be less short with the other fields' minutes, or in a plan of their own,
  before or after turns are lengthened, they get that. The others are then planned afresh around them,
  however much shorter that leaves those.
- Among fields of the same priority, earlier days are served before later ones, and on each day the field
  that's furthest below `min_mm` goes first. A tie goes to the one that's listed first.
- Before turns are lengthened, no field is short while its pump could still run that day on water that no
  other turn needs. So any field may get water on a day that it ends dry anyway. But a sensitive field
  that will dry out whatever it's given doesn't stop pumping ahead for the rest.
- On each day, all that a pump's fields can spare is offered together, to the driest field first. It comes
  from the fields that aren't sensitive first, and then as listed.

When it's pumped:

- The usual rationing pumps on the day of need, and on an earlier day what can't be pumped then. Stored
  water is pumped sooner than that, to lower the canal for a fresh tide, only where that has less
  shortfall. After the last fresh tide, it's pumped sooner only where that has less shortfall than both.
  The last fresh tide is the last hour in which the gate could open if the canal were empty.
- Water that the gate would otherwise turn away is used to top fields up toward `max_mm`.
- Turns last whole minutes and end by midnight. Each day, a pump serves its sensitive fields first, and
  pumps with a sensitive field have the first call on the first hours' water.
- A start is put off within its hour where that lets the pump run on into the next. Spans of `hours` that
  touch or overlap make no break in a turn.
- In a shortage, a day's turns may wait for the tide, if starting sooner would leave water unused beside a
  short field. Where limits take time from any pump, that includes water that the field could have stored
  for a later short day.
- Turns are lengthened a day at a time, with sensitive fields first and then as listed. No other field's
  turn loses a minute for it, and no field's shortfall grows, unless the others are planned afresh.
- A turn's extra minutes are its pump's first free ones that day that have water. Where a turn shrinks, its
  pump's later turns that day move up. Time or water that this frees may lengthen another turn.

The fields and the canal:

- A field's stage, wanted depth and loss stay the same for the whole forecast. There's no rain.
- A day's pumping has to fit below `max_mm` before that day's loss is taken off. So `max_mm` has to be
  above `min_mm` by a day's loss and a minute's pumping, or the file is refused.
- A field that starts above `max_mm` is left to sink by its losses.
- `Lowest` is the lowest depth at the end of a day, so it may be above `Start`.
- A part of a day has its share of the day's loss. A dry field or an empty canal loses nothing.
- The canal's level rises evenly with the water in it, and the water that it starts with counts as fresh.
- The gate opens for whole hours, and stays shut in the forecast's last hour, whose end is unknown.
- A row of GATE TIMES may have several rows of HOLD THE CANAL, and a hold may run on into a row that opens
  at once. Either may cross midnight, which is written as 00:00.

The files:

- Two names are the same if they differ only in capitals or in spaces at their ends.
- A time in a pump's limits has two digits each for the hour and the minute, and no spaces around it.
  24:00 can't start a span, and an outage writes midnight as 00:00. None of the limits may be `null`.
- A gap in the forecast is refused, and so is an unknown name in the cooperative's file. Extra columns
  in the forecast are ignored, and so are rows that are wholly blank. Any other row needs a cell for
  each column, and the four columns that are read may each appear just once.
- Numbers far beyond any real cooperative's are refused, by the ranges in src/units.stet.
