# Reviews

## 2027-01-07, at df90a2f

**Tried,** on the built program, with scripts that aren't committed:

- 20,000 drawn tidal seasons, with and without limits and `min_turn_minutes`, and 8,000 with numbers at
  the ends of their ranges, replayed on a separate model. There was no panic, and no wrong turn, water
  total or first shortage.
- 150,000 more against rule 6, 8,000 with a keeper followed minute by minute, and 2,824 built from a
  known plan that leaves no field short.
- About 60 odd files: byte order marks, CRLF, quoted notes, cut short, doubled, repeated names, control
  characters, odd numbers and times, and a pipe. Each was read rightly or refused with a clear message.
- Eleven seasons of 300 fields and 180 days. The slowest took 16 seconds and 1.1 GB.

Below, the salt limit is 1, the canal runs from 0 to 1 m, and the forecast starts on 2027-02-01 at hour
0. Fresh is 0 g/l and salty is 3.

### Bug 1: with `min_turn_minutes`, a flowering field goes short because a tillering one is served

    {"salt_limit_g_per_l": 1,
     "canal": {"capacity_liters": 200000, "empty_m": 0, "full_m": 1, "level_m": 1,
       "gate_liters_per_minute": 10000, "loss_liters_per_day": 24000},
     "pumps": [{"name": "P", "liters_per_minute": 2000, "min_turn_minutes": 60}],
     "fields": [
      {"name": "A", "pump": "P", "stage": "tillering", "area_m2": 10000,
       "depth_mm": 30, "min_mm": 10, "max_mm": 60, "loss_mm_per_day": 5},
      {"name": "B", "pump": "P", "stage": "flowering", "area_m2": 2000,
       "depth_mm": 25, "min_mm": 10, "max_mm": 40, "loss_mm_per_day": 6},
      {"name": "C", "pump": "P", "stage": "flowering", "area_m2": 5000,
       "depth_mm": 40, "min_mm": 20, "max_mm": 30, "loss_mm_per_day": 5}]}

The river is at 0.80 m for 144 hours. It's fresh at hours 7 to 11 of the first day, and otherwise salty.

- **Right:** neither flowering field is short. With A taken out of the file, the program prints NO
  SHORTAGE, and those turns could be run with A there too. SPEC.md serves sensitive fields first, and
  rule 6 of NOTES.md says that they never go shorter because the others were given water.
- **It printed** `FIRST SHORTAGE: 2027-02-06`, with C at 17.6 mm of the 20 that it wants. A is given
  158,000 liters, and is never short.

It's the same with `"min_turn_minutes": 30`. With 15, or without the name, C is just as short with A as
without. It's rare: 3 of the 150,000 seasons, all with the name. In one, the sensitive fields'
shortfall was 63,000 liters in place of 39,000.

### Bug 2: the plan can leave the gate open while the river is below the canal

    {"salt_limit_g_per_l": 1,
     "canal": {"capacity_liters": 1000000, "empty_m": 0, "full_m": 1, "level_m": 0.2,
       "gate_liters_per_minute": 20000, "loss_liters_per_day": 24000},
     "pumps": [], "fields": []}

The river is fresh, at 0.40, 0.70, 0.50, 0.50, 0.80, 1.00 and 1.00 m for hours 0 to 6.

- **Right:** a keeper who does as README.md says never has the gate open with the river below the canal.
  SPEC.md opens it only when the river is higher, and rule 2 says that the canal never drains into the
  river. With a canal loss of 0, the program does shut it from 02:00 to 04:00.
- **It printed** one row, 00:00 to 06:00 for 805,000 liters, and no HOLD THE CANAL. So the gate stands
  wide open, and the canal follows the river up to 0.70 m by 01:00. Only 500,000 liters are in, so it
  stays open as the river falls to 0.50 m, and about 200,000 liters run back out. A keeper who counts
  only what comes in then shuts it that much too soon.

The printed figures are right for a gate that passes just each hour's planned liters, but the keeper
isn't told those. What the open gate does is my own model, with the river moving evenly between readings.
Plain tides do it too, where busy pumps keep one row going through a falling tide or a low one. In 118 of
8,000 seasons, the open gate had the canal over 5 cm above the river.

### Named gaps that could hurt, for the owner to decide

1. **An avoidable shortage can be blamed on the pump's limits.** A full canal of 20,000,000 liters has no
   loss, and four days are salty. The pump gives 1,000 liters a minute, for at most 370 minutes a day,
   and is out for all of 3 February. Two flowering fields want 30-50 mm and lose 10 a day: A has 20,000
   m² at 35 mm, and B 5,000 m² at 50. The plan lets B fall to 20 mm, and says "Without these limits, no
   field would run short", which README.md reads as a need for more pump time. But 300, 200, 0 and 200
   minutes for A, and 0, 50, 0 and 50 for B, spare both within the limits. Of the 2,824 seasons with a
   known plan, 63 printed a shortage, 16 of them in a sensitive field.
2. **Water that lengthening frees can stand beside a short field.** A half-full canal of 100,000 liters
   loses 12,000 a day, and its gate passes 10,000 a minute. The river is at 0.50 m for five days, and
   fresh only at hours 2 to 4 of the second. The pump gives 1,000 a minute, with turns of 30. Two fields
   of 2,000 m² start at their least depth of 30 mm: A is tillering, holds 60 and loses 10, and B is
   flowering, holds 45 and loses 5. A is short from the second day and gets no more water, though 19,000
   liters are spare that day. It happened in 78 of the 20,000 seasons, and never left the total
   shortfall worse than without the name.
3. **Lengthening a turn only part of the way can make more short turns.** A half-full canal of 50,000
   liters has no loss, and the same gate and pump. The river is at 1.00 m for two days, and fresh only
   at hours 2 to 6 of the second. A flowering field of 1,000 m² at 35 mm wants 30-60 and loses 10.
   Without the name it gets 5 minutes and then 30, and with it 25 and then 10. No walk is saved, and
   both turns are now short. Short turns grew in number in 12 of 4,826 seasons.
4. **A field can be below its least depth nearly all day, with NO SHORTAGE.** A hectare of seedlings at
   10 mm wants 10-30 and loses 11 a day. Its pump gives 1,000 a minute from 22:00 to 24:00, from a canal
   with plenty. The field is dry by 22:00 each evening, but only the day's end counts, so `Lowest` is 10.0.

## 2027-01-07, a second look, at 9a7105d

The code is as it was, so the bugs and gaps above still stand, and the numbers go on from them.

**Tried,** on the built program, with scripts that aren't committed:

- 8,000 drawn tidal seasons of 3 to 30 days, planned again with each change that applied: the fields in reverse,
  less water, less pump time, no limits, a drained field and an idle pump added, only the sensitive
  fields, a shorter forecast, or `min_turn_minutes`. There was no panic, no idle pump beside a short field
  and spare water, no breach of rule 6 without `min_turn_minutes`, and no wrong last line in PUMP TIME.
- The same seasons on the program from before the last ticket. One plan differed, and had less shortfall.
- 12,000 small seasons, each with several values of `min_turn_minutes`.
- About 40 odd files: columns that resemble the salt's, dates at the calendar's ends, a spreadsheet's ways
  of writing numbers, lone CRs, and Vietnamese names that nearly match. Nothing came of them.
- Twelve large seasons, up to 1,000 fields and pumps, or a whole year. The slowest took 19 seconds, and
  the largest 3.4 GB.

As above, the salt limit is 1, the canal runs from 0 to 1 m, and the forecast starts on 2027-02-01 at
hour 0. Fresh is 0 g/l and salty is 3.

### Bug 3: of two flowering fields, the one that's listed first can get all the water

    {"salt_limit_g_per_l": 1,
     "canal": {"capacity_liters": 5000000, "empty_m": 0, "full_m": 1, "level_m": 1,
       "gate_liters_per_minute": 10000, "loss_liters_per_day": 0},
     "pumps": [{"name": "P", "liters_per_minute": 2000, "max_minutes_per_day": 60}],
     "fields": [
      {"name": "A", "pump": "P", "stage": "flowering", "area_m2": 10000,
       "depth_mm": 30, "min_mm": 10, "max_mm": 100, "loss_mm_per_day": 10},
      {"name": "B", "pump": "P", "stage": "flowering", "area_m2": 10000,
       "depth_mm": 20, "min_mm": 10, "max_mm": 100, "loss_mm_per_day": 10}]}

The river is at 0.80 m and salty for 240 hours.

- **Right:** B gets water, and no field is short before 4 February, as in the plan for the first 168
  hours. SPEC.md rations the water among the fields. NOTES.md says that among fields of the same priority,
  earlier days are served before later ones, the one that's furthest below `min_mm` goes first, and the
  order of the list only breaks a tie.
- **It printed** ten turns, all for A, which is never below 32 mm and ends at 50, though it wants only 10.
  B gets nothing, and is dry from 2 February to the end. With the two entries swapped, B gets all ten
  turns, and A is dry from 3 February. Nothing says that the order of the file chose whose crop is lost.

In 317 of the 8,000 seasons, a field ended a day dry and unwatered, while its pump served another of the
same stage that ended it over 10 mm above `min_mm`. In one more, reversing the list turned NO SHORTAGE
into a short flowering field.

**The owner has to choose here,** since NOTES.md disagrees with itself. Rule 8 lets no plan have more
shortfall than filling the fields as listed, and a dry field's shortfall stops growing, so giving up on
a field can score better than sharing. A plan may be unable to keep both rules.

### Bug 4: a turn can get no extra minutes, though some would fit and save a walk

    {"salt_limit_g_per_l": 1,
     "canal": {"capacity_liters": 100000, "empty_m": 0, "full_m": 1, "level_m": 0.2,
       "gate_liters_per_minute": 10000, "loss_liters_per_day": 0},
     "pumps": [{"name": "P", "liters_per_minute": 1000, "min_turn_minutes": 30}],
     "fields": [
      {"name": "A", "pump": "P", "stage": "flowering", "area_m2": 2000,
       "depth_mm": 10, "min_mm": 10, "max_mm": 30, "loss_mm_per_day": 8}]}

The river is at 1.00 m for 120 hours. It's fresh at hours 2 and 3 of the fourth day, and otherwise salty.

- **Right:** 20 minutes on 1 February, and no turn on the 2nd. The canal has water for just 20, and
  NOTES.md gives a turn as many of the minutes as rules 4, 5 and 10 allow, unless its field would go
  shorter. It wouldn't: with `"min_turn_minutes": 20` the program prints just that, and the shortfall is
  32,000 liters either way.
- **It printed** 16 minutes on the 1st and 4 on the 2nd, as it does without the name.

It costs a walk, and no water. In 38 of the 12,000 small seasons, a first turn that 30 left alone was
lengthened by 10, 15 or 20, with no more shortfall.

### More named gaps that could hurt, for the owner to decide

5. **A field with a `min_mm` of 0 dries out under NO SHORTAGE, even a sensitive one.** A hectare of
   seedlings at 20 mm wants 0-30 and loses 8 a day, beside a full canal and a fresh river. It's taken to be
   draining, so it gets no turn in five days, and is dry from the third. Only NOTES.md says that 0 means
   this. README.md calls `min_mm` the least depth that's wanted, and the plan gives no warning.
6. **The last water can go to a field that it doesn't help.** A full canal of 400,000 liters has no loss,
   and four days are salty. Two fields want 30-60 mm and lose 10 a day, and each has its own pump of 2,000
   a minute. A is flowering, 50,000 m² and dry, and B is tillering, 10,000 m² and at 30 mm. A is given
   240,000 liters and still ends every day at 0.0, while B falls to 6 mm. With all the water, B would
   never be short, and A's depths would be the same.
7. **A small canal runs a field short beside a high, fresh river,** since the pumps take only what it held
   as the hour started. A full canal of 50,000 liters has no loss, its gate passes 10,000 a minute, and
   the river is fresh at 1.50 m for two days. A flowering field of 100,000 m² at 30 mm wants 30-60 and
   loses 8, and its pump gives 2,000 a minute. The plan empties the canal in one hour and fills it in the
   next, twelve times a day, and the field is short from the first day. With the gate held open, 400
   minutes a day would keep it.
