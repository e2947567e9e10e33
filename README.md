# parkwalk

parkwalk plans a downtown parcel driver's day. You give it the streets, the sidewalks, the loading
zones and the day's parcels. It chooses where to park and which parcels to walk from each spot on
the hand truck, and prints a sheet for the driver to follow.

The plan obeys each loading zone's hours and time limit, and each address's receiving hours. It aims
first to keep as many promised times as it can, then to deliver as many parcels, and then to be back
at the depot early. The driver goes back to the van to reload whenever that helps.

## Planning a day

Build the program, and run it on the example that comes with it:

    stet build
    tmp/main example/downtown example/parcels.csv --depot Depot --capacity 60

That names a folder with the city's files, the day's parcels, the place where the van starts, and
how many kilograms the hand truck holds. It prints this sheet:

```text
9 of 11 parcels to deliver, in 2 stops and 3 loops.
1 h 10 min in all: 33 min driving, 37 min parked.

08:00  Start at Depot
08:00  Drive to 2nd & Pine

08:13  Stop 1: park in zone LZ-2 at 2nd & Pine (07:00-10:00, 30 min limit)
08:16    Loop 1: take P02, P08 (39 kg)
08:18      110 Pine St: P02, P08
08:21      Back at the van
08:21    Loop 2: take P06, P03, P07, P04 (57.7 kg)
08:23      220 Pine St: P06
08:26      Market Arcade: P03, P07
08:32      150 Oak St: P04
08:36      Back at the van
08:36  Drive to 4th & Pine

08:38  Stop 2: park in zone LZ-4 at 4th & Pine (08:30-18:00, 20 min limit)
08:41    Loop 1: take P01, P09, P05 (26.5 kg)
08:44      375 Oak St: P01, P09
08:49      340 Pine St: P05
08:52      Back at the van
08:52  Drive to Depot

09:09  Finish at Depot

Undeliverable:
  P10 (220 Pine St, 85 kg): too heavy for the hand truck
  P11 (9 Elm St, 1.4 kg): the address isn't on the walking network
```

The program exits with 0 if every parcel is delivered and none is late, and with 1 if the plan lists
any as late or undeliverable, as this one does. It exits with 2 for a bad option or file, and with 3
if the plan couldn't be written. The same input always gets the same plan.

Before you rely on a plan of your own, read the [warnings](#warnings).

## The input files

All the files are CSV, and each starts with its column names. The city's folder has drive.csv,
walk.csv and zones.csv. The parcels are in a file of their own, or you can give `-` in its place to
read them from standard input. The receiving hours are optional.

| File | Columns | What a row is |
|-|-|-|
| drive.csv | `from,to,seconds,one_way` | It's a stretch of street. `one_way` is `yes`, `no` or blank. |
| walk.csv | `from,to,seconds` | It's a stretch of sidewalk, which takes as long either way. |
| zones.csv | `zone,place,opens,closes,limit_minutes` | It's one line of a zone's sign. Repeat the zone for more hours. A blank limit means none. There may also be a column `days`. |
| The parcels | `parcel,address,kg` | It's one parcel, with a name of its own. Weights go down to the gram. There may also be a column `deliver_by`, with a time or a blank. |
| The hours | `address,opens,closes` | It's a time when an address is open. Repeat the address for more hours. An address with no row is always open. There may also be a column `days`. |

Places are just names. The depot has to be in drive.csv, an address in walk.csv, and a zone's place
in both.

A zone's or an address's rows are joined if they touch on the day planned, unless their limits
differ. Rows that overlap on that day are refused. If a row is for every day, hours that run past
midnight apply at both ends of the day.

A heading can be in any case, and other columns are ignored. If a file has no `deliver_by` or `days`
column where it could, a heading that only differs from that name in its spaces, hyphens,
underscores or a final s stops the run, as `Deliver By` does in the parcels and `day` in the zones
or hours.

## Options

| Option | Default | What it gives |
|-|-|-|
| `--depot PLACE` | required | Where the van starts and finishes |
| `--capacity KG` | required | How much the hand truck holds |
| `--hours FILE` | | The addresses' receiving hours |
| `--day DAY` | | The day of the week to plan, such as `Mon` |
| `--start`, `--end` | 08:00, 18:00 | When the shift starts, and when the van has to be back |
| `--park` | 3m | The time to pull in and out, which counts toward the zone's limit |
| `--load` | 1m | The time to load the hand truck for a loop |
| `--handover` | 2m | The time at an address, however many parcels the loop has for it |
| `--away` | 30m | How long the van stays out of a zone before using it again, with a fresh limit |
| `--effort N` | 5 | How long to search for a better plan |
| `--directions` | | A list of the places along each drive and walk |

## Receiving hours and promised times

Give the hours of the addresses that aren't always open in a file such as example/hours.csv:

```csv
address,opens,closes
Market Arcade,08:30,12:00
Market Arcade,13:00,17:00
150 Oak St,19:00,23:00
```

Give a parcel's promised time in a `deliver_by` column, as in example/promised.csv:

```csv
parcel,address,kg,deliver_by
P01,110 Pine St,12,08:20
P02,Market Arcade,24,10:30
P03,Market Arcade,6,
P04,220 Pine St,9,08:20
P05,150 Oak St,3.2,
```

Then pass the hours with `--hours`:

    tmp/main example/downtown example/promised.csv --depot Depot --capacity 60 --hours example/hours.csv

```text
4 of 5 parcels to deliver, in 1 stop and 1 loop.
49 min in all: 28 min driving, 22 min parked.
Promised times kept: 2 of 3.

08:00  Start at Depot
08:00  Drive to 2nd & Pine

08:13  Stop 1: park in zone LZ-2 at 2nd & Pine (07:00-10:00, 30 min limit)
08:16    Loop 1: take P04, P01, P02, P03 (51 kg)
08:17      220 Pine St: P04 (by 08:20)
08:21      110 Pine St: P01 (by 08:20)
           Wait 2 min 40 s at the door
08:30      Market Arcade (open 08:30-12:00): P02 (by 10:30), P03
08:34      Back at the van
08:34  Drive to Depot

08:49  Finish at Depot

Late:
  P01 (110 Pine St): promised by 08:20, 3 min 40 s late

Undeliverable:
  P05 (150 Oak St, 3.2 kg): the address is closed whenever it can be reached
```

A call's time is when its handover begins. The whole handover has to lie within the address's hours,
and a promise is kept if it's over by the promised time, to the second. A parcel whose promise is
missed still goes, like any other. An undeliverable parcel's promise counts as missed.

The driver may wait at a door until it opens, which counts toward the zone's limit. Each stop begins
as early as its calls and the rules allow, but there's never a wait at its first door, since the van
parks later instead.

## Days of the week

One set of files can cover the whole week. Give the zones a `days` column, as in
example/week/zones.csv:

```csv
zone,place,opens,closes,limit_minutes,days
N1,North,07:00,18:00,30,Mon-Fri
N1,North,09:00,13:00,60,Sat
S1,South,22:00,06:00,,
```

The hours can have one too, as in example/week/hours.csv:

```csv
address,opens,closes,days
Shop,08:00,17:00,Mon Wed-Fri
Shop,10:00,14:00,Tue Sat
Office,09:00,17:00,Mon-Fri
```

Then name the day:

    tmp/main example/week example/week/parcels.csv --depot Depot --capacity 40 --hours example/week/hours.csv --day Sat

```text
1 of 2 parcels to deliver, in 1 stop and 1 loop.
30 min in all: 20 min driving, 9 min parked, 20 s waiting.

09:44  Start at Depot
09:44  Drive to North
       Wait 20 s, outside any loading zone

09:54  Stop 1: park in zone N1 at North (09:00-13:00, 1 h 00 min limit)
09:57    Loop 1: take P1 (5 kg)
10:00      Shop (open 10:00-14:00): P1
10:03      Back at the van
10:03  Drive to Depot

10:13  Finish at Depot

Undeliverable:
  P2 (Office, 2 kg): the address is closed whenever it can be reached
```

A blank `days` cell means every day. Otherwise it has days or ranges with spaces between. The days
are Mon, Tue, Wed, Thu, Fri, Sat and Sun, in any case. A range includes both ends, and may wrap, as
`Fri-Mon` does. `Mon-Mon` is Monday alone, and naming a day twice is harmless.

`--day` is needed if any `days` cell isn't blank, even one that names all seven days. Rows for other
days are skipped, though they're still checked for mistakes. Hours that run past midnight belong to
the day on which they open, so 22:00 to 06:00 on `Sun` covers Sunday night and Monday until 06:00.

## Warnings

The program gives no warning of its own about any of these.

- **A heading that isn't close to a column's name is ignored.** That goes for `due` or
  `delivery_by`, and for `day` in the parcels.
- **A quoted cell may run over several lines.** So in a list that's typed by hand, two ditto marks
  (`"`) make one cell, and the parcels between them vanish from the sheet.
- **If an option is given twice, the last counts.** So `--hours a.csv --hours b.csv` drops a.csv.
- **An address that has rows of hours is closed on a day that none of them cover,** as Office is on
  Saturday above.
- **The search can miss a better plan,** and nothing bounds by how much. On hard days in trials, it
  kept one promise fewer than it could, delivered a tenth fewer parcels, or finished 20 minutes
  later. A higher `--effort` may do better.
- **It can miss a richer district.** One promise outweighs any number of parcels, so a near miss can
  cost far more than that. If another district's promises only just fit, and the search doesn't find
  the way, all of that district's parcels stay behind. That happened on 2 of 310 made-up days whose
  districts clash.

## How long it takes

Twice the effort takes about twice the time. These are some times on four cores, at the usual
effort:

| Day | Seconds |
|-|-:|
| 250 parcels, over 20 stops or at one dock | 1 |
| 20 stops, with a fifth of the parcels promised and hours at a third of the addresses | 3 |
| 20 stops, with all 250 promised and no time for them all | 20 |
| One dock, with hours that cover the shift or promises for its end | 2 |
| One dock, with other hours and promises for all 250 | 10 to 20, or up to 40 if some are left out |
| 5,000 parcels in a city of 120,000 places | 4, or 14 with hours and promises |
| Over 200 stops and a midday ban | 60 |

An overfull tower is slow: that's the day with one dock that takes up to 40 seconds. The slowest day
that was ever tried had over 200 stops and a midday ban, and took two minutes. If promises clash and
parcels are left out, a day may be searched a second time, which takes twice as long.

## What's proved, and what's only tested

The check and the proofs are about the day as it was read, and the plan before it's put into words.
Apart from the few pieces named below, reading the files and writing the sheet are only tested.

**Checked on every run.** The search itself isn't proved, but no plan is printed until it passes a
check. That check is proved to accept exactly the plans that keep these rules (src/rules.stet):

- Every parcel is in exactly one loop, or is listed once as undeliverable.
- No loop carries more than the hand truck holds.
- Each loop starts at the van, takes its parcels to their addresses, and ends back at the van.
- The van is in a zone only during its hours and within its limit, and doesn't come back to it
  sooner than `--away`. Waits at doors are part of the stay. No stay runs across a change of limit.
- Each handover lies wholly within its address's hours.
- Every drive and walk follows the networks and has the time that it needs, all within the shift.
- Every stop delivers something.
- An undeliverable parcel's reason is true, whatever route or time is tried. A zone that's shut for
  the whole day still counts as a zone.
- "No room was found" is only given if the parcel could be delivered alone, but not by one more stop
  after the last, even late.

The check doesn't ask whether the plan is a good one. Another plan may deliver many more parcels,
keep more promises or finish sooner.

**Proved.**

- Unless its reason is "no room was found", no plan that keeps those rules could deliver an
  undeliverable parcel. The van only stays at the depot if no such plan delivers anything
  (src/undeliverable.stet).
- Joining rows changes nothing that they allow, even if they run past midnight. The check allows just
  the stays that a zone's rows do, and each second of a handover is within one of its address's
  rows, if it has any (src/sign.stet, src/rules.stet).
- A row of zones or hours counts for just the time that it covers on the day planned, including any
  left from the night before, and keeps its own limit. A row with no days counts in full
  (src/input.stet).
- A time in a cell, such as a promised time, is read as it's written (src/clock.stet).
- The sheet is made from a list of steps, and a driver who follows those in order keeps the rules
  above for parcels, loads, hours and times. Each step's wait, weight and hours are right
  (src/driver.stet).
- A parcel is counted as late exactly when its handover ends after its promised time, and by the
  right amount (src/late.stet).
- Dropping the seconds from the times when the van parks and leaves never makes a stay break its
  sign (src/rules.stet).
- Once a day has been read, the command prints that day's sheet and nothing else, and exits with 0
  or 1 as described above, unless it exits with 3 or crashes (src/main.stet).

**Only tested.**

- Reading the options and the files. That includes accepting good files and refusing bad ones,
  refusing a heading that nearly names a column, reading the names of days, using every row with
  the day that `--day` gave, keeping the zones that are shut that day, and giving each parcel its
  own address, weight and promise. Signs that are read from generated files are compared with a
  simple model, and a week's with a file kept for the one day.
- That files that give no days get the same sheet with or without `--day`.
- The printed sheet: its times, names, directions, summary and lists of late and undeliverable
  parcels. An audit that shares no code with the program (test/audit.stet) follows the sheet against
  the input files, to the second. It runs on generated towns at any time of day, and on large made-up
  cities, with and without hours, promises and days. It also checks each reason that blames a walk
  or a drive against every zone in the file.
- That each stop begins as early as it can, and has no wait at its first door. Only one piece of
  that is proved: finding the first time at which a sign allows a stay of a given length.
- That the search's plan passes the check. If it didn't, the program would crash and print no plan.
- How good the plan is. It matches an exhaustive search on 153 days of five parcels, and on 150 more
  with hours and promises. Larger days are compared with the plans that crossing things off gives:
  - On 24 overfull days with no promises, it delivers at least nine tenths as many parcels as for a
    part of the list. On 12 with promises, it keeps at least nine tenths as many of those.
  - On 18 days whose districts' promises clash, it keeps as many as for any one district, and if no
    more, delivers at least nine tenths as many parcels.
  - In 12 towns with docks, it does as well as with only the docks, to within ten minutes.
- How long the search takes, on three days that are one long stop with hours or promises. Eight more
  are in slow/towers.stet, which is run by hand.

## Working on the code

`stet test` runs the tests. A change has to pass `stet prove --thorough` and then
`stet test --thorough --scripts`, which also runs the built program on large days. NOTES.md has the
rules that must always hold, and the finer ones that aren't given here.

| To change | Start in src/ with |
|-|-|
| The options and exit codes | main.stet, whose tests are in main.tests and command/ |
| How the files are read | input.stet for what each means, and csv_file.stet for CSV itself |
| How a plan is searched for | search.stet, and then annealing.stet, moves.stet and choice.stet |
| A plan in the making | draft.stet, and then load.stet, placement.stet and timetable.stet |
| The rules and their check | rules.stet and check.stet |
| The sheet | steps.stet and report.stet |

Some code looks like a copy on purpose: the spec functions, check.stet with reasons.stet and
reach.stet, the slow models in the tests, and test/audit.stet. Never merge one with the code that it
checks, since one slip would then change both.
