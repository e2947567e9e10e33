# Checks a printed plan against the zones and parcels, as a supervisor would with the sheet in hand.
# It only handles what city.awk makes: names without spaces, and one row for each zone.
#
#     awk -v capacity=70 -v away=30 -f audit.awk zones.csv parcels.csv plan

function complain(message) {
  print FILENAME ":" FNR ": " message
  has_failed = 1
}

function minutes(time) { return substr(time, 1, 2) * 60 + substr(time, 4, 2) }

FNR == 1 { file++; next }

file == 1 {
  split($0, cell, ",")
  opens[cell[1]] = minutes(cell[3])
  closes[cell[1]] = minutes(cell[4])
  limit[cell[1]] = cell[5]
  next
}

file == 2 {
  split($0, cell, ",")
  address[cell[1]] = cell[2]
  grams[cell[1]] = int(cell[3] * 1000 + 0.5)
  next
}

{ gsub(",", "") }

/^[0-9][0-9]:[0-9][0-9] / {
  if (minutes($1) < now) complain("time runs backward")
  now = minutes($1)
}

$2 == "Stop" {
  zone = $7
  parked = now
  if (now < opens[zone]) complain("the zone isn't open yet")
  if (zone in left && now - left[zone] < away) complain("the van is back too soon")
}

($2 == "Drive" || $2 == "Pull") && zone != "" {
  if (is_walking) complain("the van leaves without its driver")
  if (now > closes[zone]) complain("the zone has closed")
  if (now - parked > limit[zone] + 0) complain("the stay is over the limit")
  left[zone] = now
  zone = ""
}

$2 == "Loop" {
  if (is_walking || zone == "") complain("the loop doesn't start at the van")
  is_walking = 1
  load = 0
  for (i = 5; i <= NF - 2; i++) {
    times[$i]++
    on_truck[$i] = 1
    load += grams[$i]
  }

  if (load > capacity * 1000) complain("the hand truck is overloaded")
}

is_walking && $2 ~ /:$/ {
  for (i = 3; i <= NF; i++) {
    if (!($i in on_truck)) complain($i " isn't on the hand truck")
    if (address[$i] ":" != $2) complain($i " is for another address")
    delete on_truck[$i]
  }
}

$2 == "Back" {
  is_walking = 0
  for (parcel in on_truck) complain(parcel " wasn't handed over")
}

is_undeliverable { times[$1]++ }
$1 == "Undeliverable:" { is_undeliverable = 1 }

END {
  for (parcel in address) if (times[parcel] != 1) complain(parcel " is listed " times[parcel] + 0 " times")
  exit has_failed
}
