Water plan from 2027-02-01 00:00 to 2027-02-11 00:00

FIRST SHORTAGE: 2027-02-06
Field    Stage      Depth (mm)  Wanted
Ông Sáu  tillering        23.5   30-50

GATE TIMES
Open              Close                Liters  Canal at close
2027-02-01 01:00  2027-02-01 06:00  1,075,000          1.10 m
2027-02-02 02:00  2027-02-02 07:00    903,000          0.94 m
2027-02-02 16:00  2027-02-02 18:00    311,000          1.00 m
2027-02-03 03:00  2027-02-03 04:00    220,000          0.85 m
2027-02-09 06:00  2027-02-09 08:00    720,000          0.13 m
2027-02-09 19:00  2027-02-10 01:00  2,030,000          0.79 m
2027-02-10 07:00  2027-02-10 12:00  1,384,000          1.10 m

HOLD THE CANAL AT 1.10 m
From              Until
2027-02-01 03:50  2027-02-01 06:00
2027-02-02 03:07  2027-02-02 07:00
2027-02-09 23:10  2027-02-10 01:00
2027-02-10 10:00  2027-02-10 12:00

PUMPING TURNS
Start             Stop   Pump   Field     Liters
2027-02-01 00:00  00:40  North  Bà Tư     80,000
2027-02-01 00:40  01:25  North  Ông Sáu   90,000
2027-02-02 00:00  05:00  North  Bà Tư    600,000
2027-02-02 00:00  02:45  South  Chị Hai  198,000
2027-02-02 05:00  09:00  North  Ông Sáu  480,000
2027-02-03 00:00  03:00  North  Ông Sáu  360,000
2027-02-04 00:00  01:23  North  Ông Sáu  166,000
2027-02-05 00:00  01:00  North  Bà Tư    120,000
2027-02-05 00:00  01:00  South  Chị Hai   72,000
2027-02-06 00:00  01:30  North  Bà Tư    180,000
2027-02-06 00:00  01:05  South  Chị Hai   78,000
2027-02-07 00:00  01:30  North  Bà Tư    180,000
2027-02-07 00:00  01:05  South  Chị Hai   78,000
2027-02-08 00:00  01:30  North  Bà Tư    180,000
2027-02-08 00:00  01:05  South  Chị Hai   78,000
2027-02-09 07:00  08:41  North  Bà Tư    202,000
2027-02-09 07:00  08:05  South  Chị Hai   78,000
2027-02-09 08:41  12:18  North  Ông Sáu  434,000
2027-02-09 20:00  24:00  North  Ông Sáu  480,000
2027-02-09 20:00  22:15  South  Chị Hai  162,000
2027-02-10 00:00  04:49  North  Bà Tư    578,000
2027-02-10 00:00  01:05  South  Chị Hai   78,000
2027-02-10 04:49  09:49  North  Ông Sáu  600,000

FIELD DEPTHS (mm)
Field    Stage      Wanted  Start  Lowest   End  Days short  First short
Bà Tư    flowering   50-80   55.0    50.0  71.0           0  -
Ông Sáu  tillering   30-50   35.0     7.5  42.0           3  2027-02-06
Chị Hai  seedling    10-30   20.0    10.0  23.5           0  -

WATER ACCOUNT (liters)
                       Start         In  Pumped out       Lost        End
Canal                600,000  6,643,000   5,552,000    204,000  1,487,000
Bà Tư              1,100,000  2,120,000           0  1,800,000  1,420,000
Ông Sáu            1,050,000  2,610,000           0  2,400,000  1,260,000
Chị Hai              240,000    822,000           0    780,000    282,000
Whole cooperative  2,990,000  6,643,000           0  5,184,000  4,449,000
