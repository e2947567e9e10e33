# Reviews

## 2027-01-09, at 98cb9a1

One bug, in how good the plan is. No plan broke a rule, and nothing crashed.

### Bug: when some promises have to be missed, a day can lose most of its parcels for nothing

Districts A and B are each about an hour from the depot, and their zones close at 11:00, so there's
only time for one. Each has 12 promised parcels. B also has 120 others, for the same 12 doors.

```sh
mkdir two && cd two
printf 'from,to,seconds,one_way\nDepot,A1,3600,\nDepot,B1,3660,\n' > drive.csv
echo from,to,seconds > walk.csv
echo zone,place,opens,closes,limit_minutes > zones.csv
echo parcel,address,kg,deliver_by > all.csv
for d in A B; do for i in $(seq 12); do
  echo "$d$i,$d$((i+1)),30," >> drive.csv
  echo "$d$i,door$d$i,60" >> walk.csv
  echo "Z$d$i,$d$i,07:00,11:00,30" >> zones.csv
  echo "p$d$i,door$d$i,2,12:00" >> all.csv
done; done
for i in $(seq 120); do echo "m$i,doorB$((i%12+1)),1," >> all.csv; done
grep -v doorA all.csv > b.csv
../tmp/main . all.csv --depot Depot --capacity 50
../tmp/main . b.csv --depot Depot --capacity 50
```

**The right answer** for all.csv is to go to B, keep 12 promises and deliver 132 parcels. NOTES.md
says that the best plan keeps the most promises, and then delivers the most parcels. The program
finds that very plan for b.csv, which is the same list with A's parcels crossed off.

**What it did:** it went to A, kept 12 promises and delivered **12 of 144** parcels, to be back two
minutes sooner. The other 132 are listed as "no room was found among the other deliveries".
`--effort 100` and `--effort 500` give the same counts. README.md allows that a better plan may
exist, but no owner would accept one parcel in eleven with no promise gained.

It doesn't take twin districts. Of 200 random towns with three unlike districts, hours and a few
promises, one got 5 promises and 21 of 180 parcels, even at `--effort 100`. With one district crossed
off, it got 5 promises and 127 parcels. Another got 72 parcels where 82 were possible.

### For the owner to decide

Each of these is as README.md or NOTES.md describes, but could hurt a driver.

- **Should a near miss for an optional column's name be refused?** With the heading `day` for
  `days`, `--day Sun` parks the van in a `Mon-Fri` zone. With `deliver by` for `deliver_by`, a parcel
  promised for 08:05 goes at 08:15 and isn't listed as late. Both exit with 0 and give no warning,
  since other columns are ignored.
- **Is an address closed on a day that none of its rows cover?** A shop that only has `Mon-Fri` hours
  gets nothing on Sunday. The ticket's "as if I had deleted them" would have it open all day. This is
  the open question in NOTES.md, and closed seems the safer answer.
- **Should a zone that's shut all day get a plainer reason?** If a shop is a minute from a `Mon-Fri`
  zone and has no other, Sunday's sheet says "there's no way to walk there from a loading zone". That
  sends the reader to walk.csv, when it's the sign that stands in the way.
- **Should two zones at one place share a limit?** With two 10-minute zones at one corner, the van
  stays 8 minutes, pulls out and parks for 8 more. If those names are really two lines of one sign,
  that's a ticket.

### What was tried

- 20,000 random towns, with days, hours past midnight, promises, zero-length links and odd options.
  A separate checker followed each sheet to the second, and found no fault. It didn't judge the
  reasons for undeliverable parcels.
- Odd `days` cells, `--day` values, weights and limits. Byte order marks, line endings, stray quotes,
  control characters, repeated headings, and files that were empty, cut short, linked or piped. A
  full disk for the output.
- Three days of 200 parcels whose hours or promises were set around a known plan. All the parcels
  went, and at worst 197 of 200 promises were kept.
- Speed, on days of up to 800 parcels or 150 stops, with hours, promises or a midday ban. None took
  over 14 seconds at the usual effort.

## 2027-01-09, a second review, at 1d532a9

Two more bugs, both on days with a large building that has a loading dock. No code has changed since
the review above, so its bug is still open. Nothing crashed.

### Bug: a dock with no limit is passed over for short-stay zones, and 63 of 150 parcels don't go

A building has 150 tenants, with a parcel each. Its dock has no time limit, and is 90 seconds from
the lobby. Fifteen 10-minute zones are a little nearer. There are no promises or receiving hours.

```sh
mkdir dock && cd dock
printf 'from,to,seconds,one_way\nDepot,C1,600,\nDepot,Dock,600,\nC1,Dock,120,\n' > drive.csv
printf 'from,to,seconds\nDock,Lobby,90\n' > walk.csv
printf 'zone,place,opens,closes,limit_minutes\nDock,Dock,07:00,19:00,\n' > zones.csv
echo parcel,address,kg > parcels.csv
for i in $(seq 15); do
  echo "C$i,C$((i%15+1)),60," >> drive.csv
  echo "C$i,Lobby,$((30+i))" >> walk.csv
  echo "Z$i,C$i,07:00,19:00,10" >> zones.csv
done
for i in $(seq 150); do
  echo "Lobby,S$i,$((10+i%20))" >> walk.csv
  echo "P$i,S$i,$((1+i%5))" >> parcels.csv
done
../tmp/main . parcels.csv --depot Depot --capacity 50
sed -i '/^Z/d' zones.csv
../tmp/main . parcels.csv --depot Depot --capacity 50
```

**The right answer** is to park once at the dock, deliver all 150 and finish by 15:35. The spec has
the driver return to the van to reload when that's worthwhile, and NOTES.md says that the best plan
delivers the most parcels. The second run finds that very plan, once the other zones are crossed off.

**What it did:** it never used the dock. It parked **55 times**, finished at 17:58 and delivered
**87 of 150** parcels. The other 63 are listed as "no room was found among the other deliveries".
`--effort 20` does find the dock, in 80 seconds, but nothing on the sheet suggests trying it.

A day that isn't full can go wrong too, with no sign of it. With `seq 20` for the zones, `i%20+1` for
their streets and 60 tenants, every parcel goes, in 47 stops and 8 h 03 min. One stop at the dock
takes 3 h 18 min.

It isn't rare in such towns. I tried 24 street grids with one to three large buildings, a 10 to 20
minute zone at each corner and one zone with no limit. Crossing off every zone but that one gave a
better plan in 17. Seven of those had lost parcels (at worst, 111 went where all 160 could), and five
more had finished over an hour later than they needed to.

### Bug: one long stop with receiving hours or promises takes minutes to plan

A tower has one dock with no limit, and 250 tenants with a parcel each. All are open from 08:00 to
18:00, which is the whole shift, so their hours rule nothing out.

```sh
mkdir tower && cd tower
printf 'from,to,seconds,one_way\nDepot,Dock,600,\n' > drive.csv
printf 'zone,place,opens,closes,limit_minutes\nDock,Dock,06:00,20:00,\n' > zones.csv
printf 'from,to,seconds\nDock,F0,40\n' > walk.csv
echo address,opens,closes > hours.csv
echo parcel,address,kg > parcels.csv
for i in $(seq 0 19); do echo "F$i,F$((i+1)),8" >> walk.csv; done
for i in $(seq 250); do
  echo "F$((i%20)),S$i,$((5+i%16))" >> walk.csv
  echo "S$i,08:00,18:00" >> hours.csv
  echo "P$i,S$i,$((1+i%7))" >> parcels.csv
done
time ../tmp/main . parcels.csv --depot Depot --capacity 100 --handover 1m
time ../tmp/main . parcels.csv --depot Depot --capacity 100 --handover 1m --hours hours.csv
```

**The right answer** is the same plan both times, in seconds. README.md gives about three seconds for
250 parcels with some hours and promises, and up to 50 with all of them promised.

**What it did:** without `--hours` it took 3 seconds. With it, it took **3 min 50 s** on four idle
cores, printing nothing meanwhile, for a plan that's a minute longer.

With 250 parcels for 150 tenants and the usual handover, it took 2 seconds with no hours, 76 with
them, and 78 with no hours but every parcel promised for 18:00. With hours of 09:00 to 17:00 and
promises for 10:30, 12:00 or 17:00, I stopped it after five minutes.

### For the owner to decide

- **Should a cell that runs over several lines be refused, or warned of?** Two ditto marks in a
  column of notes are, to CSV, one quoted cell. So in this list, parcel C is neither delivered nor
  listed as undeliverable. The sheet says "3 of 3 parcels to deliver", and the exit code is 0. A
  spreadsheet would quote the marks safely, so it takes a list that's typed by hand.

  ```csv
  parcel,address,kg,note
  A,110 Pine St,1,fragile
  B,110 Pine St,2,"
  C,220 Pine St,3,"
  D,110 Pine St,3,
  ```

- **Should an option that's given twice be refused?** With `--hours a.csv --hours b.csv`, the first
  file is dropped without a word. With example/hours.csv first, example/promised.csv sends the driver
  to 150 Oak St at 08:26, though it opens at 19:00.

### What was tried

- Plans compared with those for a harder version of the same day, which should never be better: with
  fewer zones, a shorter shift or a shorter list, and also with the list shuffled. Of 584 random
  towns, 18 did better that way, 17 of them by at most two parcels or promises. The other kept 37
  promises and delivered 77 parcels, where 39 and 93 were possible.
- Heavy parcels for one address, made up to fill the hand truck exactly. Of 11 such days, nine took
  one loop more than they needed, and none took two.
- Cities of up to 90,000 corners and 3,000 zones, 3,000 parcels in a day, and 500 for one address.
  None took over 9 seconds or 120 MB.
- Options in other orders and forms, hours from a pipe, `--directions`, short and long rows, a
  repeated header, text that isn't UTF-8, and the line numbers in messages after blank lines and
  cells of several lines.

This review didn't follow the sheets with a checker of its own, or go through what README.md calls
proved.
