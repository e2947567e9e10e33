# Notes

## Open questions about the spec

None.

## Rules that must always hold

1. Every parcel is in exactly one loop, or is listed once as undeliverable.
2. No loop overloads my hand truck.
3. Every loop starts at the van, takes each parcel to its own address, and ends back at the van.
4. The van is in a loading zone only during its hours, and never for longer than its time limit. A
   wait at a door is parked time.
5. I can keep to the times: every drive and walk follows the networks, nothing is given less time
   than it takes, and I'm back at the depot by the end of my shift.
6. A parcel is only called undeliverable for a reason that's true. I'm never told that there's no
   room for it while one more stop, after the last, could deliver it, even late.
7. No parcel is handed over while its address is closed. The whole handover lies within the hours,
   and may end just as they do. An address that has rows is only open when one of them says so.
8. A parcel is listed as late exactly when its handover ends after its promised time, to the second.
9. The hours and limits on the sheet are those of the day planned.
10. Files that give no days get the same sheet with any `--day`, or with none.
11. I'm only told that there's no way to walk or drive when that's so for every zone, open or shut.
12. A heading that nearly names a missing column is never ignored.

## Other rules

- The best plan keeps the most promises, then delivers the most parcels, then is back at the depot
  first. So one promise outweighs any number of other parcels. Going back to reload is "worthwhile"
  when it helps with that.
- How late a late parcel is doesn't count. Once its promise is missed, it goes like any other, which
  may be hours later, or not at all on a full day.
- A plan covers one day, so a shift can't cross midnight. A promise for 00:00 is for its start.
- Hours that cross midnight belong to the day on which they open, and 24:00 is the end of that day.
  So 24:00 to 06:00 on `Sun` covers only Monday morning, and 22:00 to 00:00 only Sunday night.
- A zone whose rows cover none of the day planned is still a zone when a reason is chosen. If only
  it leads to an address, and the van can get to it and back, the reason is "no legal stay".
- Rows are joined, or refused as overlapping, only by what they cover on the day planned. Every
  other check applies to every row, so a zone has to be at the same place all week.
- `--day` is needed if any `days` cell isn't blank, even one that names all seven days.
- A zone's limit is for one stay, and starts again once the van has been gone for `--away`.
- Each stop begins as early as its calls and the rules allow, but never with a wait at its first
  door: the van parks later instead. It waits at the depot before the first stop, and after that
  somewhere on the way that isn't a loading zone, which can be for hours. In a zone with no limit,
  a wait at a later door can be for hours too.
- A zone's rows can't overlap. If two touch and have the same limit, a stay can run from one into
  the next. If their limits differ, it has to fit within one.
- An address's rows can't overlap either, and those that touch are joined. If a handover wouldn't
  be over by closing time, it waits for the next opening.
- Zones are told apart by name. Two at the same place each have their own limit, and the van may go
  straight from one to the other.
- A stay may use its whole limit, and end just as the zone closes. For a margin, give shorter limits
  or slower times.
- The van can hold all the day's parcels, and only ever parks in a loading zone or at the depot.
- An address's parcels may be split among loops or stops, and each visit takes the handover time.
- Names have to match exactly, including their case, apart from spaces around a cell.
- In a list on the sheet, a name that has a comma or a quote is put in quotes, as in CSV.
- The city's folder can be a link, but a file in it that links to somewhere outside it is refused.
- An unknown address only makes its parcel undeliverable. A zone or receiving hours at an unknown
  place, a repeated parcel name or a malformed cell stops the run.
- If several reasons apply to a parcel, it gets the first of these: too heavy, unknown address, no
  walk, no drive, no legal stay, closed. So "closed" means that it could be delivered alone but for
  its address's hours.
- An undeliverable parcel's promise counts as missed, but the parcel isn't listed as late.
- A drive or a walk of more than 24 hours counts as no route at all.
- Plans are worked out to the second. Times of day are printed with the seconds dropped, and waits
  in full. The van leaves the depot on a whole minute, so a few seconds' wait may come before the
  first stop.
