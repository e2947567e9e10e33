# Notes

## Rules that must always hold

The code's comments cite these by number.

1. Every parcel is in exactly one loop, or is listed once as undeliverable.
2. No loop overloads my hand truck.
3. Every loop starts at the van, takes each parcel to its own address, and ends back at the van.
4. The van is in a loading zone only during its hours, and never for longer than its time limit. A
   wait at a door is parked time.
5. I can keep to the times: every drive and walk follows the networks, nothing is given less time
   than it takes, and I'm back at the depot by the end of my shift.
6. A parcel is only called undeliverable for a reason that's true. I'm only told that there's no way
   to walk or drive when that's so for every zone, open or shut. I'm never told that there's no room
   for it while one more stop, after the last, could deliver it, even late.
7. No parcel is handed over while its address is closed. The whole handover lies within the hours,
   and may end just as they do. An address that has rows is only open when one of them says so.
8. A parcel is listed as late exactly when its handover ends after its promised time, to the second.
9. The hours and limits on the sheet are those of the day planned. Files that give no days are the
   same on every day, so they get the same sheet with any `--day`, or with none.
10. A heading that nearly names a missing column is never ignored.

## Other rules

These are the ones that neither SPEC.md nor README.md gives.

- A plan covers one day, so a shift can't cross midnight. 00:00 is the start of a day and 24:00 is
  its end, in a promise or in hours. So 24:00 to 06:00 on `Sun` covers only Monday morning, and
  22:00 to 00:00 only Sunday night.
- The van can hold all the day's parcels, and only ever parks in a loading zone or at the depot.
- A zone's limit is for one stay, which may use all of it, and end just as the zone closes. For a
  margin, give shorter limits or slower times.
- Zones are told apart by name, and each is at the same place all week. Two at one place each have
  their own limit, and the van may go straight from one to the other.
- The van waits at the depot before the first stop, and after that somewhere on the way that isn't a
  loading zone, which can be for hours. In a zone with no limit, so can a wait at a door.
- If a handover wouldn't be over by closing time, it waits until the address next opens.
- An address's parcels may be split among loops or stops, and each visit takes the handover time.
- How late a late parcel is doesn't count, so it may go hours later, or not at all on a full day. An
  undeliverable parcel is never listed as late.
- An undeliverable parcel gets the first of these reasons that applies: too heavy, unknown address,
  no walk, no drive, no legal stay, closed, no room. A drive or a walk of more than 24 hours counts
  as no route at all. If only a zone that's shut all day leads to an address, and the van can get to
  it and back, the reason is "no legal stay". "Closed" means that the parcel could be delivered
  alone but for its address's hours.
- A zone or receiving hours at an unknown place, a repeated parcel name or a malformed cell stops
  the run. A parcel's unknown address doesn't.
- Names have to match exactly, including their case, apart from spaces around a cell. In a list on
  the sheet, one that has a comma or a quote is put in quotes, as in CSV.
- The city's folder can be a link, but a file in it that links to somewhere outside it is refused.
- Plans are worked out to the second. Times of day are printed with the seconds dropped, and waits
  in full. The van leaves the depot on a whole minute, so a few seconds' wait may come before the
  first stop.
