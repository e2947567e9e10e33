# Notes

## Open questions about the spec

- **When does a zone's time limit start again?** If pulling out and straight back in reset it, the
  limit would mean nothing. So the limit is for one stay, and the van has to be gone for `--away`
  (30 minutes, unless it's set) before it uses that zone again.
- **Where does the van wait for a zone to open?** Before the first stop, at the depot. Later, the
  plan says how long to wait, and assumes that the driver can circle or stand somewhere on the way
  that isn't a loading zone. That can be hours: with one zone open all day and one from 15:00, the
  van makes a stop at 08:10 and then waits 6 h 40 min. Should it leave the depot later instead, when
  it would be back just as soon? That would deliver the first parcels later, with no time in hand.
- **Can a stay run across a change of limit?** If a sign says 30 minutes until 10:00 and 60 after,
  the van never stays from 09:55 to 10:05. That's safe, but a parcel can be undeliverable because of
  it. The alternative is to allow such a stay within the shorter limit.
- **Do signs differ by the day of the week?** Every row of zones.csv is taken to apply today. A
  `days` column is ignored like any other, so a Saturday-only zone would be used on a Monday.
- **Which plan is best?** The one that delivers the most parcels, and of those, the one that's back
  at the depot first. Going back to reload is "worthwhile" when it helps with that.

## Rules that must always hold

1. Every parcel is in exactly one loop, or is listed once as undeliverable.
2. No loop overloads my hand truck.
3. Every loop starts at the van, takes each parcel to its own address, and ends back at the van.
4. The van is in a loading zone only during its hours, and never for longer than its time limit.
5. I can keep to the times: every drive and walk follows the networks, nothing is given less time
   than it takes, and I'm back at the depot by the end of my shift.
6. A parcel is only called undeliverable for a reason that's true. I'm never told that there's no
   room for it while there's time for one more stop.

## Other rules

- A plan covers one day, so a shift can't cross midnight. Zone hours that do, such as 22:00 to
  06:00, apply at both ends of the day.
- A zone's rows can't overlap. If two touch and have the same limit, a stay can run from one into
  the next. If their limits differ, it has to fit within one.
- Zones are told apart by name. Two at the same place each have their own limit, and the van may go
  straight from one to the other.
- A stay may use its whole limit, and end just as the zone closes. For a margin, give shorter limits
  or slower times.
- The van can hold all the day's parcels, and only ever parks in a loading zone or at the depot.
- An address's parcels may be split among loops or stops, and each visit takes the handover time.
- Names have to match exactly, including their case, apart from spaces around a cell.
- In a list on the sheet, a name that has a comma or a quote is put in quotes, as in CSV.
- The city's folder can be a link, but a file in it that links to somewhere outside it is refused.
- An unknown address only makes its parcel undeliverable. A zone at an unknown place, a repeated
  parcel name or a malformed cell stops the run.
- If several reasons apply to a parcel, it gets the first of these: too heavy, unknown address, no
  walk, no drive, no legal stay.
- A drive or a walk of more than 24 hours counts as no route at all.
- Plans are worked out to the second. Times of day are printed with the seconds dropped, and waits
  in full. The van leaves the depot on a whole minute, so a few seconds' wait may come before the
  first stop.
