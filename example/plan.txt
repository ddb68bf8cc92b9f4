Water plan from 2027-02-01 00:00 to 2027-02-11 00:00

FIRST SHORTAGE: 2027-02-04
Field    Stage      Depth (mm)  Wanted
Ông Sáu  tillering        27.4   30-50

GATE TIMES
Open              Close                Liters  Canal at close
2027-02-01 01:00  2027-02-01 06:00    905,000          1.04 m
2027-02-01 14:00  2027-02-01 17:00    931,000          1.01 m
2027-02-02 03:00  2027-02-02 07:00    124,000          0.94 m
2027-02-02 16:00  2027-02-02 18:00    191,000          1.00 m
2027-02-09 06:00  2027-02-09 08:00    720,000          0.13 m
2027-02-09 19:00  2027-02-10 01:00  1,505,000          1.10 m
2027-02-10 09:00  2027-02-10 12:00    911,000          1.04 m
2027-02-10 22:00  2027-02-10 23:00    341,000          0.89 m

HOLD THE CANAL AT 1.10 m
From              Until
2027-02-01 03:30  2027-02-01 06:00
2027-02-02 03:16  2027-02-02 07:00
2027-02-09 23:10  2027-02-10 01:00
2027-02-10 10:47  2027-02-10 12:00

PUMPING TURNS
Start             Stop   Pump   Field     Liters
2027-02-01 05:30  09:40  North  Bà Tư    500,000
2027-02-01 06:00  07:40  South  Chị Hai  120,000
2027-02-01 09:40  11:30  North  Ông Sáu  220,000
2027-02-01 13:30  14:55  North  Ông Sáu  170,000
2027-02-02 05:30  07:30  North  Ông Sáu  240,000
2027-02-02 16:30  17:00  North  Ông Sáu   60,000
2027-02-03 05:30  05:51  North  Ông Sáu   42,000
2027-02-04 05:30  06:30  North  Bà Tư    120,000
2027-02-04 06:00  07:00  South  Chị Hai   72,000
2027-02-05 05:30  07:00  North  Bà Tư    180,000
2027-02-05 06:00  07:05  South  Chị Hai   78,000
2027-02-06 05:30  07:00  North  Bà Tư    180,000
2027-02-06 06:00  07:05  South  Chị Hai   78,000
2027-02-07 05:30  07:00  North  Bà Tư    180,000
2027-02-07 06:00  07:05  South  Chị Hai   78,000
2027-02-08 05:30  07:00  North  Bà Tư    180,000
2027-02-08 06:00  07:05  South  Chị Hai   78,000
2027-02-09 07:00  08:30  North  Bà Tư    180,000
2027-02-09 07:00  08:05  South  Chị Hai   78,000
2027-02-09 08:30  11:30  North  Ông Sáu  360,000
2027-02-09 13:30  14:17  North  Ông Sáu   94,000
2027-02-10 05:30  07:47  North  Bà Tư    274,000
2027-02-10 06:00  09:20  South  Chị Hai  240,000
2027-02-10 07:47  11:30  North  Ông Sáu  446,000
2027-02-10 13:30  17:30  North  Ông Sáu  480,000

PUMP TIME (minutes)
Pump   Allowed   Used
North    5,580  1,953
South    6,600    685
Even without these limits, a field would run short.

FIELD DEPTHS (mm)
Field    Stage      Wanted  Start  Lowest   End  Days short  First short
Bà Tư    flowering   50-80   55.0    50.0  54.7           0  -
Ông Sáu  tillering   30-50   35.0     0.0  30.0           6  2027-02-04
Chị Hai  seedling    10-30   20.0    10.0  23.5           0  -

WATER ACCOUNT (liters)
                       Start         In  Pumped out       Lost        End
Canal                600,000  5,628,000   4,728,000    212,000  1,288,000
Bà Tư              1,100,000  1,794,000           0  1,800,000  1,094,000
Ông Sáu            1,050,000  2,112,000           0  2,262,000    900,000
Chị Hai              240,000    822,000           0    780,000    282,000
Whole cooperative  2,990,000  5,628,000           0  5,054,000  3,564,000
