# Makes up a downtown and a day's parcels, in the current folder. The streets form a grid of `side`
# by `side` corners and are one way in turn, and there's a door halfway along each block.
#
#     awk -v side=20 -v zones=80 -v doors=150 -v parcels=300 -v seed=1 -f city.awk
#
# With -v long_signs=1, each zone has three rows. With -v timed=1, a fifth of the parcels are
# promised, and hours.csv has rows for a third of the addresses. With -v weekly=1, those rows and
# the zones' have days, and there are others for Saturday.

# Every awk has its own rand(), so this stands in for it.
function below(n) {
  seed = (seed * 16807) % 2147483647
  return seed % n
}

function corner(x, y) { return "c" x "_" y }

# Prints a row of a sign or of hours. No row for Friday runs into Saturday's, which open at noon.
function print_hours(name, span, rest, file, is_first) {
  print name "," span rest (weekly ? "," weekdays[1 + below(4)] : "") > file
  if (weekly && is_first) print name ",12:00,16:00" rest ",Sat" > file
}

function block(from, to, is_forward, is_edge, door) {
  door = "d" door_count++
  print (is_forward ? from "," to : to "," from) "," 25 + below(35) "," (is_edge ? "no" : "yes") > "drive.csv"
  print from "," door "," 20 + below(50) > "walk.csv"
  print door "," to "," 20 + below(50) > "walk.csv"
}

BEGIN {
  print "from,to,seconds,one_way\nDepot,c0_0,600,no" > "drive.csv"
  print "from,to,seconds" > "walk.csv"
  for (x = 0; x < side; x++) for (y = 0; y < side; y++) {
    if (x + 1 < side) block(corner(x, y), corner(x + 1, y), y % 2, y == 0 || y == side - 1)
    if (y + 1 < side) block(corner(x, y), corner(x, y + 1), x % 2, x == 0 || x == side - 1)
  }

  split("06:00,20:00 07:00,19:00 07:00,11:00 10:00,16:00 13:00,19:00", hours, " ")
  split("15 20 30 30 60", limits, " ")
  split("Mon-Fri,Sun-Thu,Mon Wed-Fri,Tue Thu", weekdays, ",")
  print "zone,place,opens,closes,limit_minutes" (weekly ? ",days" : "") > "zones.csv"
  for (i = 0; i < zones; i++) {
    x = below(side)
    y = below(side)
    sign = hours[1 + below(5)]
    zone = "Z" i "," corner(x, y)
    print_hours(zone, sign, "," limits[1 + below(5)], "zones.csv", 1)
    if (!long_signs) continue

    # The evening's row touches the day's, and may have its limit. The night has no limit.
    print_hours(zone, substr(sign, 7) ",22:00", "," limits[1 + below(5)], "zones.csv")
    print_hours(zone, "22:00,0" 1 + below(6) ":00", ",", "zones.csv")
  }

  for (i = 0; i < doors; i++) customers[i] = below(door_count)
  split("09:00 10:30 10:30 12:00 15:00", promises, " ")
  print "parcel,address,kg" (timed ? ",deliver_by" : "") > "parcels.csv"
  for (i = 0; i < parcels; i++) {
    door = customers[i < doors ? i : below(doors)]
    heaviest = below(4) ? 80 : 300
    promise = !timed ? "" : below(5) ? "," : "," promises[1 + below(5)]
    print "P" i ",d" door "," (1 + below(heaviest)) / 10 promise > "parcels.csv"
  }

  split("10:00,18:00 11:00,20:00 08:30,12:00+13:00,17:00 09:00,12:30+14:00,16:00 22:00,11:00", shops, " ")
  print "address,opens,closes" (weekly ? ",days" : "") > "hours.csv"
  for (i = 0; timed && i < doors; i++) {
    if (is_seen[customers[i]]++ || below(3)) continue
    row_count = split(shops[1 + below(5)], rows, "+")
    for (row = 1; row <= row_count; row++) print_hours("d" customers[i], rows[row], "", "hours.csv", row == 1)
  }
}
