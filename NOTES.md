# Notes

## Open questions

- **Should a field's later turns shrink, to make room for a neighbor's spare minutes?** The ticket gives
  them only "within its `max_mm`", and takes nothing off that field's own turns. So a short field gets none
  if a later turn already fills it to `max_mm`, unless it dries out in between. That left a field shorter
  than it could have been in 27 of 12,000 drawn seasons.

## Rules that must always hold

1. Salty water is never let in: the gate is open only while the river is below the salt limit.
2. The canal never drains into the river or overflows: the gate is open only while the river is
   higher than the canal, and it stops at the full mark. From the planned level at Open, a gate that's
   wide open can't lift the canal above that mark in any minute that HOLD THE CANAL leaves out. The
   keeper shuts the gate once a row's `Liters` are in, so the next Open finds it no fuller than planned.
   If the forecast and the plan are kept to, that keeper never has the gate open with the river below
   the canal, and still gets each row's liters by Close.
3. Every liter is in the canal, in a field or in a stated loss.
4. The turns can be carried out: a pump serves one field at a time, and only with water that's in
   the canal.
5. No turn fills a field above its greatest wanted depth.
6. Fields at sensitive stages, taken together, never go shorter because the others were given pump
   time or water. They're never shorter than in the plan for a file that lists only them.
7. The first day that a field runs short is reported, and no earlier one is hidden. No sensitive field
   dries out unreported, so one with a `min_mm` of 0 is refused.
8. No plan's shortfall is worse than from giving stored water out only as it's needed, or than from
   simply filling the fields as early and as full as the rules allow, sensitive fields first. Those
   plans keep the same limits on the pumps. This outranks serving the driest field first.
9. HOLD THE CANAL lists no minute that doesn't need the keeper, by the three conditions in README.md.
10. No pump runs outside its hours, in an outage, or beyond its daily limit.
11. Every figure that's printed follows from the turns that are printed.
12. Before turns are lengthened, no field keeps minutes that it can spare, if they'd lessen the shortfall
    of another field on its pump, within that field's `max_mm`.

## Other rules

- "Served first" looks ahead. A tillering field may go short today, with water in the canal, because a
  flowering field will need that water before the next fresh tide. So it is with scarce pump time.
- Where the plan for the sensitive fields alone leaves them less short, before or after its turns are
  lengthened, the other fields are planned around it, however much shorter that leaves those.
- A field's stage, wanted depth and loss stay the same for the whole forecast.
- A field is served only by the pump that it names, and several fields may share one.
- A day's turns start in the first hours that have allowed minutes and water for them, and pumps with
  a sensitive field have the first call on that water. A start is put off within its hour where that
  lets the pump run on into the next. In a shortage, a day's turns may wait for the tide, if starting
  sooner would leave water unused beside a short field. Where limits take time from any pump, that
  includes water that the field could have stored for a later short day.
- No field is short while its pump could still run that day on spare water, before turns are lengthened.
  Time or water that lengthening frees isn't given out again, except to lengthen another turn.
- A sensitive field that will dry out whatever it's given doesn't stop pumping ahead for the rest.
- Spare minutes go to the sensitive fields for the whole forecast before any go to the others, as rule 6
  needs. On each day, all that a pump's fields can spare is offered together, to the driest field first.
  They come from the fields that aren't sensitive first, and then as listed.
  If a sensitive field could then use another kind's minutes, it gets them, and the others book afresh.
- Turns are lengthened a day at a time, with sensitive fields first and then as listed. No other field's
  turn loses a minute for it, and no field's shortfall grows. But if the other fields' turns keep a
  sensitive field from a longer one that would leave it less short, they're planned afresh after it.
- A turn's extra minutes are its pump's first free ones that day that have water, so they may follow a
  break or a tide. Where a turn shrinks or goes, its pump's later turns that day move up.
- `min_turn_minutes` may not be `null`. It stays in the plan behind PUMP TIME's last line.
- Spans of `hours` that touch or overlap make no break in a turn.
- A time in a pump's limits has two digits each for the hour and the minute, and no spaces around it.
  24:00 can't start a span, and an outage writes midnight as 00:00. None of the limits may be `null`.
- A limit that holds nothing back, such as `"outages": []`, adds PUMP TIME and changes nothing else.
- A field is short when it ends a day below `min_mm`. A dip that's made up that day doesn't count.
- `Lowest` is the lowest depth at the end of a day, so it may be above `Start`.
- The gate opens for whole hours, and stays shut in the forecast's last hour, whose end is unknown.
- Each unbroken run of minutes that need the keeper is one row of HOLD THE CANAL, in order of time. An
  opening may have several rows, and one row may run on into an opening that follows at once. A row may
  cross midnight, which is written as 00:00, as in GATE TIMES.
- A river that's exactly at the full mark needs no keeper, and nor does exactly filling the canal.
- Salt exactly at the limit keeps the gate shut. The water already in the canal counts as fresh.
- The canal's level rises evenly with the water in it. There's no rain.
- In any hour, the pumps take only water that was in the canal as that hour started.
- Turns last whole minutes and end by midnight. Each day, a pump serves its sensitive fields first.
- A day's pumping has to fit below `max_mm` before that day's loss is taken off.
- So `max_mm` has to be above `min_mm` by a day's loss and a minute's pumping, or the file is refused.
- A field that starts above `max_mm` is left to sink by its losses, and one that starts below `min_mm`
  is short only if it's still below at the end of the day.
- A part of a day has its share of the day's loss. A dry field or an empty canal loses nothing.
- A field may get water on a day that it ends dry anyway.
- In rationing among fields of the same priority, earlier days are served before later ones, and on each
  day the field that's furthest below `min_mm` goes first. A tie goes to the one that's listed first.
- Plans are compared by shortfall alone: the liters below `min_mm`, added up over fields and days. The
  sensitive fields' is compared first, and then the others'. A later first shortage counts for nothing.
- Stored water is pumped into the fields early, to lower the canal for a fresh tide, only in a plan
  that has less shortfall than the usual rationing, which looks ahead and pumps on an earlier day what
  can't be pumped on the day itself.
- The last fresh tide is the last hour in which the gate could open if the canal were empty.
- After the last fresh tide, water is pumped ahead of need only where that has strictly less shortfall
  than the usual rationing, and than pumping early for a tide.
- "As it's needed" in rule 8 covers holding water back for the sensitive fields or only serving them
  first each day, and pumping only on the day of need or on earlier days too. It doesn't cover
  rationing in the order of the list, since the driest field goes first.
- "Simply filling" in rule 8 covers rounds of an hour or a day, fields as listed or driest first, and
  sensitive fields first in each round or for the whole forecast.
- Water that the gate would otherwise turn away is used to top fields up toward `max_mm`.
- Two names are the same if they differ only in capitals or in spaces at their ends.
- A gap in the forecast is refused, and so is an unknown name in the cooperative's file. Extra columns
  in the forecast are ignored, and so are rows that are wholly blank. Any other row needs a cell for
  each column, and the four columns that are read may each appear just once.
- Numbers far beyond any real cooperative's are refused, by the ranges in src/units.stet.
