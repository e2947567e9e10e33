# Reviews

## 2027-01-09, at 98cb9a1

One bug, in how good the plan is. No plan broke a rule, and nothing crashed.

### Bug: when some promises have to be missed, a day can lose most of its parcels for nothing

Districts A and B are each about an hour from the depot, and their zones close at 11:00, so there's
only time for one. Each has 12 promised parcels. B also has 120 others, for the same 12 doors.

```sh
mkdir two && cd two
printf 'from,to,seconds,one_way\nDepot,A1,3600,\nDepot,B1,3660,\n' > drive.csv
echo from,to,seconds > walk.csv
echo zone,place,opens,closes,limit_minutes > zones.csv
echo parcel,address,kg,deliver_by > all.csv
for d in A B; do for i in $(seq 12); do
  echo "$d$i,$d$((i+1)),30," >> drive.csv
  echo "$d$i,door$d$i,60" >> walk.csv
  echo "Z$d$i,$d$i,07:00,11:00,30" >> zones.csv
  echo "p$d$i,door$d$i,2,12:00" >> all.csv
done; done
for i in $(seq 120); do echo "m$i,doorB$((i%12+1)),1," >> all.csv; done
grep -v doorA all.csv > b.csv
../tmp/main . all.csv --depot Depot --capacity 50
../tmp/main . b.csv --depot Depot --capacity 50
```

**The right answer** for all.csv is to go to B, keep 12 promises and deliver 132 parcels. NOTES.md
says that the best plan keeps the most promises, and then delivers the most parcels. The program
finds that very plan for b.csv, which is the same list with A's parcels crossed off.

**What it did:** it went to A, kept 12 promises and delivered **12 of 144** parcels, to be back two
minutes sooner. The other 132 are listed as "no room was found among the other deliveries".
`--effort 100` and `--effort 500` give the same counts. README.md allows that a better plan may
exist, but no owner would accept one parcel in eleven with no promise gained.

It doesn't take twin districts. Of 200 random towns with three unlike districts, hours and a few
promises, one got 5 promises and 21 of 180 parcels, even at `--effort 100`. With one district crossed
off, it got 5 promises and 127 parcels. Another got 72 parcels where 82 were possible.

### For the owner to decide

Each of these is as README.md or NOTES.md describes, but could hurt a driver.

- **Should a near miss for an optional column's name be refused?** With the heading `day` for
  `days`, `--day Sun` parks the van in a `Mon-Fri` zone. With `deliver by` for `deliver_by`, a parcel
  promised for 08:05 goes at 08:15 and isn't listed as late. Both exit with 0 and give no warning,
  since other columns are ignored.
- **Is an address closed on a day that none of its rows cover?** A shop that only has `Mon-Fri` hours
  gets nothing on Sunday. The ticket's "as if I had deleted them" would have it open all day. This is
  the open question in NOTES.md, and closed seems the safer answer.
- **Should a zone that's shut all day get a plainer reason?** If a shop is a minute from a `Mon-Fri`
  zone and has no other, Sunday's sheet says "there's no way to walk there from a loading zone". That
  sends the reader to walk.csv, when it's the sign that stands in the way.
- **Should two zones at one place share a limit?** With two 10-minute zones at one corner, the van
  stays 8 minutes, pulls out and parks for 8 more. If those names are really two lines of one sign,
  that's a ticket.

### What was tried

- 20,000 random towns, with days, hours past midnight, promises, zero-length links and odd options.
  A separate checker followed each sheet to the second, and found no fault. It didn't judge the
  reasons for undeliverable parcels.
- Odd `days` cells, `--day` values, weights and limits. Byte order marks, line endings, stray quotes,
  control characters, repeated headings, and files that were empty, cut short, linked or piped. A
  full disk for the output.
- Three days of 200 parcels whose hours or promises were set around a known plan. All the parcels
  went, and at worst 197 of 200 promises were kept.
- Speed, on days of up to 800 parcels or 150 stops, with hours, promises or a midday ban. None took
  over 14 seconds at the usual effort.
