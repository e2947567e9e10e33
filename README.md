# parkwalk

Plans a downtown parcel driver's day: where to park, and which parcels to walk from each spot on the
hand truck. It goes back to reload when that beats moving the van, and it obeys each loading zone's
hours and time limit. It aims to deliver as many parcels as it can, and then to finish early.

    stet build
    tmp/main example/downtown example/parcels.csv --depot Depot --capacity 60

```text
9 of 11 parcels to deliver, in 2 stops and 3 loops.
1 h 10 min in all: 33 min driving, 37 min parked.

08:00  Start at Depot
08:00  Drive to 2nd & Pine

08:13  Stop 1: park in zone LZ-2 at 2nd & Pine (07:00-10:00, 30 min limit)
08:16    Loop 1: take P02, P08 (39 kg)
08:18      110 Pine St: P02, P08
08:21      Back at the van
08:21    Loop 2: take P06, P03, P07, P04 (57.7 kg)
08:23      220 Pine St: P06
08:26      Market Arcade: P03, P07
08:32      150 Oak St: P04
08:36      Back at the van
08:36  Drive to 4th & Pine

08:38  Stop 2: park in zone LZ-4 at 4th & Pine (08:30-18:00, 20 min limit)
08:41    Loop 1: take P01, P09, P05 (26.5 kg)
08:44      375 Oak St: P01, P09
08:49      340 Pine St: P05
08:52      Back at the van
08:52  Drive to Depot

09:09  Finish at Depot

Undeliverable:
  P10 (220 Pine St, 85 kg): too heavy for the hand truck
  P11 (9 Elm St, 1.4 kg): the address isn't on the walking network
```

It exits with 0 if every parcel is delivered, 1 if the plan lists any as undeliverable, 2 for a bad
option or file, and 3 if the plan couldn't be written.

## Input

The first operand is a folder with the city's three CSV files. The second is the day's parcels, or
`-` for standard input. Each file starts with its column names, and other columns are ignored.

| File | Columns | |
|-|-|-|
| drive.csv | `from,to,seconds,one_way` | A stretch of street. `one_way` is `yes`, `no` or blank. |
| walk.csv | `from,to,seconds` | A stretch of sidewalk, which takes as long either way. |
| zones.csv | `zone,place,opens,closes,limit_minutes` | One line of a zone's sign. Repeat the zone for more hours. A blank limit means none. |
| parcels | `parcel,address,kg` | Each parcel has its own name. Weights go down to the gram. |

Places are just names. The depot has to be in drive.csv, an address in walk.csv, and a zone's place
in both.

| Option | Default | |
|-|-|-|
| `--depot PLACE` | required | Where the van starts and finishes |
| `--capacity KG` | required | How much the hand truck holds |
| `--start`, `--end` | 08:00, 18:00 | The shift |
| `--park` | 3m | Time to pull in and out, which counts toward the zone's limit |
| `--load` | 1m | Time to load the hand truck for a loop |
| `--handover` | 2m | Time at an address, however many parcels the loop has for it |
| `--away` | 30m | How long the van stays out of a zone before using it again |
| `--effort N` | 5 | How long to search. Twice the effort takes about twice the time |
| `--directions` | | List the places along each drive and walk |

On four cores, a day of 250 parcels takes about a second. An overfull day with a long wait in it,
such as a midday ban, takes about ten. The slowest day that was tried, with such a ban and over 200
stops, took two minutes. The same input always gets the same plan.

## What's proved, and what isn't

**Checked on every run.** The search itself isn't proved, but no plan is printed until it passes a
check. That check is proved to accept exactly the plans that keep these rules (src/rules.stet):

- Every parcel is in exactly one loop, or is listed once as undeliverable.
- No loop carries more than the hand truck holds.
- Each loop starts at the van, takes its parcels to their addresses, and ends back at the van.
- The van is in a zone only during its hours and within its limit, and doesn't come back to it
  sooner than `--away`.
- Every drive and walk follows the networks and has the time that it needs, all within the shift.
- An undeliverable parcel's reason is true, for all six reasons. Where it says that there's no walk,
  no drive or no legal stay, that holds for every possible route and time.
- "No room was found" is only given if the parcel could be delivered alone, every stop delivers
  something, and there's no time for one more stop after the last. A different plan may still fit
  the parcel in, and the check puts no limit on how many more it could deliver.

The check works out travel times for itself, and tests on each run that no link improves on them.

**Proved.**

- Unless its reason is "no room was found", no plan at all could deliver an undeliverable parcel.
  The van only stays at the depot if every plan would leave it there (src/undeliverable.stet).
- A zone's rows allow just the stays that the check allows, whether they touch, run past midnight or
  have no limit, given that a stay can't run across a change of limit. A sign takes a row unless it
  overlaps another, and the row has the hours and the limit that were in its cells (src/sign.stet,
  src/input.stet). This starts once a row has been split into cells.
- The sheet is made from a list of steps, and a driver who follows those in order keeps the rules
  (src/driver.stet). Each step has the time that it needs, each wait ends just as the van parks,
  each loop's weight is right and fits the hand truck, each parcel that isn't undeliverable is taken
  once and handed over at its address, each stay is within the sign that's shown for it, and the van
  is back by the end of the shift. This stops before the steps are put into words.
- A printed time is the planned one with its seconds dropped, and a van that parks and leaves at the
  printed times still obeys the sign.
- Once a day has been read, the command prints that day's sheet and nothing else, and exits with 0
  or 1 as described above, unless it exits with 3 or crashes.
- The calculation of when the van can next park in a zone gives the earliest legal time.

**Only tested.**

- Reading the options and the files: splitting the CSV into cells, using every row, and numbering
  the places. Signs that are read from generated files are compared with a simple model.
- The sheet's wording, names, directions, summary and list of undeliverable parcels. An audit that
  shares no code with the program (test/audit.stet) follows the printed sheet against the input
  files, to the second. It runs on generated towns at any time of day, and on large made-up cities.
- That the search's plan passes the check. If it didn't, the program would crash and print no plan.
- How good the plan is. It matches an exhaustive search on 153 days of five parcels. On 24 days in
  towns of unlike districts, it delivers at least nine tenths of what the plans for parts of the
  list do. A better plan may exist, and a higher `--effort` may deliver more on an overfull day.
