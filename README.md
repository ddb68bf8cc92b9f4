# water-turns

This command is for the water manager of a rice cooperative whose river is sometimes too salty to let in.
From a forecast of the river, it plans when to open the sluice gate and when to pump to each field, so that
the fields stay within their wanted depths. It fills the canal on fresh high tides, stores water in the
fields ahead of salty spells, and rations what there is, with fields at sensitive stages first.

## Making a plan

Build the program, and give it [two files](#the-two-files): the cooperative and the river forecast.

    stet release -o out/water-turns
    out/water-turns example/cooperative.json example/river.csv

That prints [example/plan.txt](example/plan.txt), a plan for ten days with a salty spell in the middle.
It begins:

    Water plan from 2027-02-01 00:00 to 2027-02-11 00:00

    FIRST SHORTAGE: 2027-02-04
    Field    Stage      Depth (mm)  Wanted
    Ông Sáu  tillering        27.4   30-50

    GATE TIMES
    Open              Close                Liters  Canal at close
    2027-02-01 01:00  2027-02-01 06:00    905,000          1.04 m
    2027-02-01 14:00  2027-02-01 17:00    931,000          1.01 m

The plan gives the first day that any field runs short, the gate times, when the gate needs its keeper,
the pumping turns, the pumps' time if they have limits, each field's depths and an account of every liter.

The command exits with 0 when it prints a plan, even one with a shortage. It exits with 1 for a mistake in
a file, with 2 for a wrong command line or a file that can't be read as UTF-8, and with 3 if output was
lost. A closed pipe, as after `| head`, ends it with the usual 141.

On four cores, 180 days for 300 fields and 30 pumps take about a second if fresh tides come every two
weeks. Months of salty water can make that 15 seconds, and lengthening most of the turns can add 10.
Limits on the pumps, or a sensitive field that's short, call for further plans and can take a few times
as long.

## Keeping the gate

**The keeper opens the gate at Open, and shuts it once that row's `Liters` are in, even before Close.**
Any more would leave the canal fuller than planned, and it could overflow at a later opening.

A wide-open gate lets water in sooner than planned, and a falling river could take it back. So a row also
ends at the end of any hour in which both of these are true. If water is planned for the next hour, a new
row opens at once.

- The river ends that hour lower than it began, and below the full mark.
- The row's liters so far are less than the gate's whole rate would have passed since Open.

**In the times under HOLD THE CANAL, the keeper has to be at the gate, and let in only what keeps the
canal at or below the full mark.** A plan that never needs the keeper has no such section. A minute is
listed when all of these are true:

1. It lies within a row of GATE TIMES.
2. The river is above the full mark at either end of that minute's hour.
3. By the end of that minute, the gate, at its whole rate since that row's Open, would have passed more
   than the room that the canal had then. Neither the pumps nor the losses count, as a pump may fail to
   start.

**The times go by the forecast and the planned level at Open. A higher river or a fuller canal needs the
keeper sooner.** Expect a fuller canal if a pump has missed a turn, or if the gate was left open after
an earlier row's `Liters` were in.

## The two files

**The cooperative** is JSON, as in [example/cooperative.json](example/cooperative.json). Every name
below is required, and a pump may also have [limits](#the-pumps-limits) and a
[least length for its turns](#longer-turns). Numbers are whole unless it says otherwise.

| Name | Meaning |
|-|-|
| `salt_limit_g_per_l` | The river has to be below this. Up to 3 decimal places |
| `canal.capacity_liters` | What the canal holds between its empty and full levels |
| `canal.empty_m`, `full_m`, `level_m` | The lowest level that the pumps reach, the full mark, and the level now. Up to 2 decimal places, from the same datum as the river |
| `canal.gate_liters_per_minute` | What the open gate passes |
| `canal.loss_liters_per_day` | The canal's seepage and evaporation |
| `pumps[].name`, `liters_per_minute` | Each pump and its rate |
| `fields[].name`, `pump`, `area_m2` | Each field, the pump that serves it, and its area |
| `fields[].stage` | `seedling`, `booting` or `flowering`, which are sensitive, or `tillering` or `ripening` |
| `fields[].depth_mm`, `min_mm`, `max_mm` | The depth now, and the least and greatest that are wanted |
| `fields[].loss_mm_per_day` | Evaporation, transpiration and seepage together. Up to 1 decimal place |

**A `min_mm` of 0 means that the field is being drained.** It gets no water, is never short, and may have
any `max_mm`. That's only for `tillering` and `ripening`. At a sensitive stage it's a mistake in the file,
and the message names the field.

**The river forecast** is CSV, with a row for every hour, in order and in local time. It may start and
end at any hour. Heights have up to 2 decimal places, and salt up to 3.

    date,hour,height_m,salt_g_per_l
    2027-02-01,0,0.14,0.2
    2027-02-01,1,0.62,0.2

## The pumps' limits

A pump may have any of these three names. They don't bind the gate or its keeper.

    "hours": ["05:30-09:30", "22:00-02:00"],
    "outages": [{"from": "2027-02-02 07:30", "until": "2027-02-02 16:30"}],
    "max_minutes_per_day": 480

| Name | Meaning |
|-|-|
| `hours` | When it may run each day. A span that ends earlier than it starts crosses midnight, and covers the forecast's first morning too. 24:00 may end a span. Without `hours` it may run at any time, and with an empty list, never |
| `outages` | When it can't run, whatever its hours. They're written as in GATE TIMES, and may lie partly or wholly outside the forecast |
| `max_minutes_per_day` | From 0 to 1440. The most that it may run on each calendar day, for all its fields together. A part of a day has the whole limit |

Spans and outages include their start but not their end. They may overlap or touch, in any order. A
malformed or impossible time, a span with equal ends, an outage that doesn't end after it starts, or a
limit out of range is a mistake in the file, and the message names the pump.

A day's turns start in the first hours that have allowed minutes and water. A turn stops at a break, and
goes on as a new row. What can't be pumped on the day of need is pumped earlier, as far as `max_mm`
allows. Sensitive fields have the first call on scarce pump time, looking ahead, as they do on water.

Where any pump has any of the names, PUMP TIME lists every pump. `Allowed` adds up each day's minutes
that are within the forecast and the hours and outside the outages, or the daily limit if that's less.
`Used` is the minutes of its turns. In a plan with a shortage, a last line says what the plan for the
same files would be, with all three names taken from every pump:

| Last line | What to look for |
|-|-|
| Without these limits, no field would run short. | More pump time |
| Even without these limits, a field would run short. | More water, or faster pumps. More time may still lessen the shortage |

## How the plan is chosen

A field is *short* when it ends a day below `min_mm`. Plans are compared by *shortfall* alone, which is the
liters by which the fields end their days below `min_mm`, all added up. The sensitive fields' shortfall
comes first, and the others' only breaks a tie. A later first shortage counts for nothing.

The program makes up to 36 drafts, each by one method for the whole forecast, and keeps the best. Then it
tops the fields up, shares spare minutes, starts each day's turns early, and lengthens short turns if it's
asked to. If a sensitive field is short, it also plans for the sensitive fields alone. Where that does
better for them, they keep that plan, and the other fields are planned around it.

A field can *spare* minutes of a day's turn if, without them, it would still end that day and every later
one at or above `min_mm`. Where such minutes would lessen the shortfall of another field on the same pump,
and wouldn't take it above its `max_mm` then or later, that field gets them. It gets them on the earliest
days, and no more than help it.

## Longer turns

Where a few minutes aren't worth the walk, a pump may have a least length for its turns. It's a whole
number from 1 to 1440. Anything else is a mistake in the file, and the message names the pump.

    "min_turn_minutes": 15

The plan is made as usual. Then each of that pump's turns that's shorter is lengthened to just that many
minutes, in order of time. A plot that would get 5 minutes on each of five days gets 15 on the first and
15 on the fourth.

- All of a field's rows on one calendar day count as one turn, so the extra minutes may come after a
  break or a tide. The pump's later turns that day are put off to make room.
- The extra minutes come off the field's turns on later days, the earliest first. A turn with nothing
  left goes, and the turns after it move up. One that's left too short is lengthened when its day comes.
  Any minutes left over are simply more water in the field.
- A field with no turn on a day isn't given one, and no turn is dropped just for being short.

**It's a preference, and not a limit, so some turns stay short.** Alone, it adds no PUMP TIME. A turn gets
the most extra minutes, up to the least length, that fit:

- below the field's `max_mm`. A field that's being kept full, as in a fresh spell, has no room for any.
- before midnight and within the pump's limits, beside its other turns.
- in the canal's water, beside what all the other turns need, on that day or later.
- without leaving its field shorter, as they can if it dries out before the turn that they come off.

Rarely, the other fields' turns keep a sensitive field from a longer one that would lessen its shortage.
The sensitive field then gets it, and the other fields are planned afresh.

## Known limits

- **A shortage may be avoidable,** even a deep one, one in a sensitive field, or one that PUMP TIME puts
  down to the pumps' limits. The plan starts from the best of a few methods, and there's no known bound on
  how much better another could be.
- **Where not every field can be kept, one may be given up,** and the order of the list may decide which.
  A dry field's shortfall stops growing, so letting one dry out can beat leaving several short.
- **Only a day's end counts.** A field can be below `min_mm` for most of a day under NO SHORTAGE.
- **A sensitive field that ends the day dry anyway may still get water** that would have kept another field.
- **The pumps take only what the canal held as the hour began.** So a very small canal can leave a field
  short beside a high, fresh river.
- **Water that lengthening frees isn't given to a short field.** And lengthening a turn only part of the
  way can leave more short turns than there were.
- **A field's later turns don't shrink to make room for a neighbor's spare minutes.** So a short field
  gets none if a later turn already fills it to `max_mm`, unless it dries out in between.

## What's proved and what's tested

The proofs begin with the values that were read from the files, and end with the plan, before it's put
into words. These things are **proved** of every plan:

- Water is let in only when the river, at both ends of the hour, is below the salt limit and above the
  canal's planned level. As much is let in as the gate can pass without lifting the canal above the river
  or the full mark.
- The gate's rows and the keeper's holds are just those described above. If a row opens at the planned
  level, and the river stays between its readings, a wide-open gate can't overfill the canal outside the
  holds. If the pumps and losses are as planned too, and the gate is shut once the row's liters are in, a
  falling river can't drain the canal during that row.
- Every liter is in the canal, in a field or in a stated loss.
- The first shortage is the earliest, and lists just the fields that are short that day. No sensitive field
  ends a day dry before it, or at all under NO SHORTAGE.
- The sensitive fields' total shortfall is no more than in the plan for a file that lists only them.
- The plan is no worse than any of the drafts. Handing over spare minutes leaves no field shorter, and
  lengthening turns never makes the plan worse. That the drafts ration well is only tested.
- Each pump's `Allowed` is as described above.
- The forecast has no gaps, each field has the pump that it names, and no sensitive field is being drained.

Other rules are **checked on every run,** which stops without a plan if one fails. A pump serves one field
at a time, keeps to its limits and takes only water that's in the canal. A turn ends by midnight, and never
fills a field above `max_mm`. The checks are proved to let no bad turn through, but that the program's turns
always pass them is only tested.

The rest is **only tested,** by examples and on small generated seasons that are replayed on a separate
model. That includes:

- reading the files, the exit codes, which stages are sensitive, and every figure and date as it's printed.
- that a keeper who follows the plan for a whole season gets each row's liters by Close, and never
  overflows or drains the canal.
- that no plan is worse than rationing by hand, or than simply filling the fields.
- that leftover water and spare minutes reach the short fields, and that with no shortage the turns start
  as early as they can. The generated seasons try these without `min_turn_minutes`.
- the order among fields of the same priority, and the top-up.
- which turns are lengthened, and by how much.
