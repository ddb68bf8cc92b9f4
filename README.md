# water-turns

Schedules a rice cooperative's sluice gate and pumps around tides and salty water. It fills the canal
on fresh high tides, stores water in the fields ahead of salty spells, and rations what there is,
with fields at sensitive stages first. Where it lessens a shortage, it pumps early to lower the canal,
so that a weak tide can get in. It keeps to the pumps' working hours, outages and daily limits. It
prints the first day that any field runs short, the gate times, when the gate needs its keeper, the
pumping turns, each field's depths and an account of every liter.

    stet release -o out/water-turns
    out/water-turns example/cooperative.json example/river.csv

That prints [example/plan.txt](example/plan.txt), ten days with a salty spell in the middle:

    FIRST SHORTAGE: 2027-02-04
    Field    Stage      Depth (mm)  Wanted
    Ông Sáu  tillering        27.4   30-50

    GATE TIMES
    Open              Close                Liters  Canal at close
    2027-02-01 01:00  2027-02-01 06:00    905,000          1.04 m
    ...
    HOLD THE CANAL AT 1.10 m
    From              Until
    2027-02-01 03:30  2027-02-01 06:00
    ...
    PUMPING TURNS
    Start             Stop   Pump   Field     Liters
    2027-02-01 05:30  09:40  North  Bà Tư    500,000
    ...
    PUMP TIME (minutes)
    Pump   Allowed   Used
    North    5,580  1,953
    South    6,600    685
    Even without these limits, a field would run short.
    ...

It exits with 0 when it prints a plan, even one with a shortage, with 1 for a mistake in a file, with
2 for a wrong command line or a file that can't be read as UTF-8, and with 3 if output was lost. A
closed pipe, as after `| head`, ends it with the usual 141.

## Keeping the gate

**The keeper opens the gate at Open, and shuts it once that row's `Liters` are in, even before Close.**
Any more would leave the canal fuller than planned, and it could overflow at a later opening.

A wide-open gate lets water in sooner than planned, and a falling river could take it back. So a row also
ends at the end of any hour in which both of these are true. If water is planned for the next hour, a new
row opens at once.

- The river ends that hour lower than it began, and below the full mark.
- The row's liters so far are less than the gate's whole rate would have passed since Open.

**In the times under HOLD THE CANAL, the keeper has to be at the gate, and let in only what keeps the
canal at or below the full mark.** A plan that never needs the keeper has no such section. A minute is
listed when all of these are true:

1. It lies within a row of GATE TIMES.
2. The river is above the full mark at either end of that minute's hour.
3. By the end of that minute, the gate, at its whole rate since that row's Open, would have passed more
   than the room that the canal had then. Neither the pumps nor the losses count, as a pump may fail to
   start.

**The times go by the forecast and the planned level at Open. A higher river or a fuller canal needs the
keeper sooner.** Expect a fuller canal if a pump has missed a turn, or if the gate was left open after
an earlier row's `Liters` were in.

## The two files

**The cooperative** is JSON, as in [example/cooperative.json](example/cooperative.json). Every name
below is required, and a pump may also have [limits](#the-pumps-limits) and a
[least length for its turns](#longer-turns). Numbers are whole unless it says otherwise.

| Name | Meaning |
|-|-|
| `salt_limit_g_per_l` | The river has to be below this. Up to 3 decimal places |
| `canal.capacity_liters` | What the canal holds between its empty and full levels |
| `canal.empty_m`, `full_m`, `level_m` | The lowest level that the pumps reach, the full mark, and the level now. Up to 2 decimal places, from the same datum as the river |
| `canal.gate_liters_per_minute` | What the open gate passes |
| `canal.loss_liters_per_day` | The canal's seepage and evaporation |
| `pumps[].name`, `liters_per_minute` | Each pump and its rate |
| `fields[].name`, `pump`, `area_m2` | Each field, the pump that serves it, and its area |
| `fields[].stage` | `seedling`, `booting` or `flowering`, which are sensitive, or `tillering` or `ripening` |
| `fields[].depth_mm`, `min_mm`, `max_mm` | The depth now, and the least and greatest that are wanted |
| `fields[].loss_mm_per_day` | Evaporation, transpiration and seepage together. Up to 1 decimal place |

**A `min_mm` of 0 means that the field is being drained.** It gets no water, is never short, and may have
any `max_mm`. That's only for `tillering` and `ripening`. At a sensitive stage it's a mistake in the file,
and the message names the field.

**The river forecast** is CSV, with a row for every hour, in order and in local time. It may start and
end at any hour. Heights have up to 2 decimal places, and salt up to 3.

    date,hour,height_m,salt_g_per_l
    2027-02-01,0,0.14,0.2
    2027-02-01,1,0.62,0.2

## The pumps' limits

A pump may have any of these three names. They don't bind the gate or its keeper.

    "hours": ["05:30-09:30", "22:00-02:00"],
    "outages": [{"from": "2027-02-02 07:30", "until": "2027-02-02 16:30"}],
    "max_minutes_per_day": 480

| Name | Meaning |
|-|-|
| `hours` | When it may run each day. A span that ends earlier than it starts crosses midnight, and covers the forecast's first morning too. 24:00 may end a span. Without `hours` it may run at any time, and with an empty list, never |
| `outages` | When it can't run, whatever its hours. They're written as in GATE TIMES, and may lie partly or wholly outside the forecast |
| `max_minutes_per_day` | From 0 to 1440. The most that it may run on each calendar day, for all its fields together. A part of a day has the whole limit |

Spans and outages include their start but not their end. They may overlap or touch, in any order. A
malformed or impossible time, a span with equal ends, an outage that doesn't end after it starts, or a
limit out of range is a mistake in the file, and the message names the pump.

A day's turns start in the first hours that have allowed minutes and water. A turn stops at a break, and
goes on as a new row. What can't be pumped on the day of need is pumped earlier, as far as `max_mm`
allows. Sensitive fields have the first call on scarce pump time, looking ahead, as they do on water.

Where any pump has any of the names, PUMP TIME lists every pump. `Allowed` adds up each day's minutes
that are within the forecast and the hours and outside the outages, or the daily limit if that's less.
`Used` is the minutes of its turns. In a plan with a shortage, a last line says what the plan for the
same files would be, with all three names taken from every pump:

| Last line | What to look for |
|-|-|
| Without these limits, no field would run short. | More pump time |
| Even without these limits, a field would run short. | More water, or faster pumps. More time may still lessen the shortage |

## Sharing a pump

A field can *spare* minutes of a day's turn if, without them, it would still end that day and every later
one at or above `min_mm`. Where such minutes would lessen the shortfall of another field on the same pump,
and wouldn't take it above its `max_mm` then or later, that field gets them. It gets them on the earliest
days, and no more than help it. Sensitive fields have the first call on them, looking ahead. This comes
before turns are lengthened.

## Longer turns

Where a few minutes aren't worth the walk, a pump may have a least length for its turns. It's a whole
number from 1 to 1440. Anything else is a mistake in the file, and the message names the pump.

    "min_turn_minutes": 15

The plan is made as usual. Then each of that pump's turns that's shorter is lengthened to just that many
minutes, in order of time. A plot that would get 5 minutes on each of five days gets 15 on the first and
15 on the fourth.

- All of a field's rows on one calendar day count as one turn, so the extra minutes may come after a
  break or a tide. The pump's later turns that day are put off to make room.
- The extra minutes come off the field's turns on later days, the earliest first. A turn with nothing
  left goes, and the turns after it move up. One that's left too short is lengthened when its day comes.
  Any minutes left over are simply more water in the field.
- A field with no turn on a day isn't given one, and no turn is dropped just for being short.

**It's a preference, and not a limit, so some turns stay short.** Alone, it adds no PUMP TIME. A turn gets
the most extra minutes, up to the least length, that fit:

- below the field's `max_mm`. A field that's being kept full, as in a fresh spell, has no room for any.
- before midnight and within the pump's limits, beside its other turns.
- in the canal's water, beside what all the other turns need, on that day or later.
- without leaving its field shorter, as they can if it dries out before the turn that they come off.

Rarely, the other fields' turns keep a sensitive field from a longer one that would lessen its shortage.
The sensitive field then gets it, and the other fields are planned afresh.

## Known limits

- **A shortage may be avoidable,** even a deep one, one in a sensitive field, or one that PUMP TIME puts
  down to the pumps' limits. The plan starts from the best of a few methods, and there's no known bound on
  how much better another could be.
- **Where not every field can be kept, one may be given up,** and the order of the list may decide which.
  A dry field's shortfall stops growing, so letting one dry out can beat leaving several short.
- **Only a day's end counts.** A field can be below `min_mm` for most of a day under NO SHORTAGE.
- **A sensitive field that ends the day dry anyway may still get water** that would have kept another field.
- **The pumps take only what the canal held as the hour began.** So a very small canal can leave a field
  short beside a high, fresh river.
- **Water that lengthening frees isn't given to a short field.** And lengthening a turn only part of the
  way can leave more short turns than there were.
- **A field's later turns don't shrink to make room for a neighbor's spare minutes.** So a short field
  gets none if a later turn already fills it to `max_mm`, unless it dries out in between.

## How sure it is

The scheduler only proposes turns. src/plan.stet works out afresh what they do, and the report is
printed from that.

The scheduler makes up to 36 drafts, and keeps the one with the least *shortfall*: the liters by which
the fields end their days below `min_mm`, all added up. Whenever plans are compared, the sensitive
fields' shortfall comes first, and the others' only breaks a tie. If a sensitive field is short, it also
makes the plan for the sensitive fields alone. Where that does better for them, they keep it, and the other
fields are planned around it.

**Proved,** for any run that ends in a plan:

- The plan lets water in only when the river, at both ends of the hour, is below the salt limit and
  higher than the canal's planned level. That water never lifts the canal above the river or the full
  mark, and it's all that those rules and the gate's rate allow.
- The rows of GATE TIMES cover just the hours with water, and end just as described above. If the river falls
  in an hour of a row, and ends it below the full mark, a wide-open gate that's shut once the row's liters
  are in can't have filled the canal above that level. That takes the level at Open, the pumps and the
  losses to be as planned.
- The keeper is called for just the minutes that meet the three conditions above, in order, and each
  unbroken run of them is one row. From the planned level at Open, a wide-open gate can't lift the canal
  above the full mark in any other minute, if the river stays between its two readings in each hour.
- The water at the start and what's let in add up to the water at the end and the stated losses. A
  turn's water leaves the canal in the hours that it runs, and reaches its field on that day. The canal
  and each field take their whole losses, unless they run dry.
- The first short day is the earliest that any field ends below its least depth, and the fields that
  are picked out for it are just those that are short on that day. No sensitive field ends a day dry
  before then, or at all under NO SHORTAGE.
- The final plan's shortfall is no worse than that of any draft.
- Sensitive fields are served first. Their total shortfall is no more than in the plan for the same files
  with the other fields left out, with or without `min_turn_minutes`. Nor is it more than in a draft that
  rations the water among them alone, or simply fills them alone.
- Handing spare minutes from one field to another leaves neither of them shorter. That they go where
  they'd help is only tested.
- Lengthening turns never adds to the sensitive fields' total shortfall. It can add to the others' total
  only where it lessens the sensitive fields'.
- Each pump's `Allowed` is just what's described above, for the limits as they were read.
- A forecast that's accepted has no gaps, and is split into days at midnight. In a cooperative that's
  accepted, each field has the pump that it names, and no sensitive one is being drained. Unless a field is
  being drained, its wanted range holds a day's loss and a minute's pumping.

**Where the proofs stop.** They begin with the values that were read from the files, and end with the
plan, before it's put into words. They compare the plan with the scheduler's own drafts, and don't
show that those ration or fill as they should: if none of them pumped anything, the proofs would hold.

What's proved of a wide-open gate is for one row at a time, and only if the canal was at its planned level
at Open. That a keeper finds it no fuller than that, and gets each row's liters by Close, is only tested.

**Checked on every run,** which stops without a plan if one fails: a pump serves one field at a time,
it takes only water that's in the canal, a turn ends by midnight, no turn fills a field above its
greatest depth, and no pump runs outside its hours, in an outage or beyond its daily limit. The
checks are proved to let no such turn through. That the scheduler's turns always pass them is only
tested.

**Only tested,** on small generated seasons whose printed plans are replayed on a separate model:

- Every figure and date that's printed. The seasons' canals lie above, across and below the datum, and
  they vary in salt limit, losses and starting date. Their pumps are tried with and without limits,
  and with and without `min_turn_minutes`.
- With plenty of water, each field's minutes on each day are lengthened just as described above. With any
  amount, lengthening gives no field a new day of pumping, less water or a greater shortfall. Both leave
  out plans in which the sensitive fields gain, where the others may have been planned afresh.
- With any amount of water, asking for one more extra minute, up to 40, gets a field's first turn all of
  them or just what it had.

And on such seasons without `min_turn_minutes`:

- No plan is worse than a separately written one that gives water out only as it's needed, or that
  simply fills the fields as early and as full as the rules allow, within the same limits.
- No field is short while its pump could still run that day on spare water.
- Where limits take time from a pump, no field is short while a spare minute, with spare water, on an
  earlier day would have helped it.
- No other field has a minute of the same pump that would have helped a sensitive one.
- The minutes that a pump's fields can spare on a day wouldn't lessen any other's shortfall.
- Limits that hold nothing back change nothing but PUMP TIME.
- In a plan with no shortage, no turn waits for a later hour of its day while there's time and water
  for it.
- A keeper who keeps the holds, and shuts the gate once a row's `Liters` are in, gets all of those
  liters by Close, and never overflows the canal in a whole season. If the river moves evenly between its
  readings, that keeper never has the gate open with the river below the canal.

Reading the files and the times in them, the exit codes, which stages are sensitive, the order among
fields of the same priority, the top-up, the times of lengthened turns and how far they're lengthened on
scarce water are only tested too, mostly by examples.

On four cores, 180 days for 300 fields and 30 pumps take about a second if fresh tides come every two
weeks. With a pump for each field and months of salty water, they can take 15 seconds and 1 GB. With
limits and a shortage it takes a few times as long, partly because PUMP TIME's last line needs a second
plan. Lengthening most of the turns in months of salty water can add 10 seconds. Where a sensitive field is
short, planning those fields alone can double any of these times.
