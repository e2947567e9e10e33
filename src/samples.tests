// Days, and parts of days, for the tests to share.
import random
import ./clock { Seconds, Time }
import ./day { Day, Shift }
import ./input { Files }
import ./network { Link, Network }
import ./sign { Row, Sign }
import ./time_window { Window }
import ./week { Weekday }

pub const hour = 3600

pub fn at(text: Str) -> Time { clock.parse(text) else panic("a test's time is well formed") }

// From one whole hour to another.
pub fn window(opens: Int, closes: Int, limit: Seconds? = none) -> Window {
  Window { opens: opens * hour, closes: closes * hour, limit }
}

// A one-way block, 0 to 1 to 2 to 0, with a slow shortcut from 0 to 2. Nothing leads to 3.
pub fn block() -> Network {
  Network.new(4, [
    Link { from: 0, to: 2, seconds: 50 },
    Link { from: 0, to: 1, seconds: 10 },
    Link { from: 1, to: 2, seconds: 20 },
    Link { from: 2, to: 0, seconds: 5 },
  ])
}

pub fn shift() -> Shift {
  Shift {
    starts: at("08:00"),
    ends: at("18:00"),
    capacity: 50,
    park: 180,
    load: 60,
    handover: 120,
    away: 1800,
  }
}

// One street, with the time that it takes to walk each part. The van can only reach West and East.
//
//     West --1 min-- A --1 min-- B --10 min-- C --1 min-- East
pub fn street(
  zones: Str = "W,West,07:00,19:00,30\nE,East,07:00,19:00,30",
  parcels: Str = "a,A,10\nb,B,10\nc,C,10",
) -> Files {
  Files {
    drive: "from,to,seconds,one_way\nDepot,West,600,\nWest,East,120,yes\nEast,Depot,600,no\n",
    walk: "from,to,seconds\nWest,A,60\nA,B,60\nB,C,600\nC,East,60\n",
    zones: "zone,place,opens,closes,limit_minutes\n{zones}\n",
    parcels: "parcel,address,kg\n{parcels}\n",
  }
}

// The same files, with parcels that have a `deliver_by` cell.
pub fn with_promises(files: Files, parcels: Str) -> Files {
  Files { ..files, parcels: "parcel,address,kg,deliver_by\n{parcels}\n" }
}

// The same files, and a file of receiving hours.
pub fn with_hours(files: Files, hours: Str) -> Files {
  Files { ..files, hours: "address,opens,closes\n{hours}\n" }
}

// The same files, with zones that have a `days` cell.
pub fn with_weekly_zones(files: Files, zones: Str) -> Files {
  Files { ..files, zones: "zone,place,opens,closes,limit_minutes,days\n{zones}\n" }
}

// The same files, and receiving hours that have a `days` cell.
pub fn with_weekly_hours(files: Files, hours: Str) -> Files {
  Files { ..files, hours: "address,opens,closes,days\n{hours}\n" }
}

// The van can reach North and South. Office and Shop are near North, and Bank is near South.
pub fn town(parcels: Str) -> Files {
  files = Files {
    drive: "from,to,seconds,one_way\nDepot,North,600,no\nNorth,South,300,no\n",
    walk: "from,to,seconds\nNorth,Office,60\nNorth,Shop,100\nOffice,Shop,70\nSouth,Bank,45\n",
    zones: "zone,place,opens,closes,limit_minutes\nN1,North,07:00,18:00,30\nS1,South,07:00,18:00,20\n",
    parcels: "",
  }

  with_promises(files, parcels)
}

// The same town, where the only way to Shop is past Office.
pub fn narrow_town(parcels: Str) -> Files {
  Files {
    ..town(parcels),
    walk: "from,to,seconds\nNorth,Office,60\nOffice,Shop,70\nSouth,Bank,45\n",
  }
}

// The same town, where Shop has the only parcel and can be reached from South too.
pub fn weekly_town(zones: Str) -> Files {
  files = Files {
    ..town(""),
    walk: "from,to,seconds\nNorth,Office,60\nNorth,Shop,100\nOffice,Shop,70\nSouth,Shop,240\n",
    parcels: "parcel,address,kg\nP1,Shop,5\n",
  }

  with_weekly_zones(files, zones)
}

pub fn day_of(files: Files, with_shift: Shift = shift(), weekday: Weekday? = none) -> Day {
  input.read_day(files, "Depot", with_shift, weekday) catch _ { panic("a sample is well formed") }
}

// A small town that a seed picks, with one-way streets, missing sidewalks, awkward signs and a
// short shift. Addresses repeat, and some parcels are too heavy or have an unknown address.
pub fn random_day(seed: Int, corners: Int, zone_count: Int, parcel_count: Int) -> Day {
  var rng = random.new(seed)
  var drive = "from,to,seconds,one_way\nDepot,0,{rng.below(600)},no\n", walk = "from,to,seconds\n"
  for corner in 0..corners {
    for other in [(corner + 1) % corners, rng.below(corners)] {
      one_way = if rng.chance(0.5) { "yes" } else { "no" }
      if not rng.chance(0.1) { drive.add("{corner},{other},{rng.below(200)},{one_way}\n") }
      if not rng.chance(0.25) { walk.add("{corner},{other},{rng.below(400)}\n") }
    }

    // These put the corner on both networks, even if nothing leads to it.
    drive.add("{corner},{corner},0,no\n")
    walk.add("{corner},{corner},0\n")
  }

  var zones = "zone,place,opens,closes,limit_minutes\n"
  for zone in 0..zone_count {
    place = rng.below(corners)
    var opens = at("07:30") + 60 * rng.below(60)
    for _ in 0..rng.between(1, 2) {
      closes = opens + 60 * rng.between(10, 120)
      limit = if rng.chance(0.2) { "" } else { "{rng.between(5, 40)}" }
      zones.add("Z{zone},{place},{clock.text(opens)},{clock.text(closes)},{limit}\n")
      opens = closes + 600 * rng.below(4)
    }
  }

  var parcels = "parcel,address,kg\n"
  for parcel in 0..parcel_count {
    address = if rng.chance(0.03) { "Nowhere" } else { "{rng.below(corners)}" }
    parcels.add("P{parcel},{address},{5 * rng.below(12)}\n")
  }

  day_of(
    Files { drive, walk, zones, parcels },
    Shift {
      ..shift(),
      ends: at("08:30") + 60 * rng.below(210),
      park: 100 * rng.below(4),
      load: 60 * rng.below(3),
      handover: 60 * rng.below(4),
      away: 60 * rng.between(1, 40),
    },
  )
}

// The same town, where half of the places have receiving hours and half of the parcels are
// promised.
pub fn random_timed_day(seed: Int, corners: Int, zone_count: Int, parcel_count: Int) -> Day {
  var today = random_day(seed, corners, zone_count, parcel_count), rng = random.stream(seed, 1)
  for place in 0..today.place_names.size {
    if rng.chance(0.5) { continue }
    var hours = Sign(), opens = at("07:50") + 60 * rng.below(70)
    for _ in 0..rng.between(1, 3) {
      closes = opens + 60 * rng.between(1, 50)
      expect hours.add(Row { opens, closes })
      opens = closes + 600 * rng.below(4)
    }

    today.hours[place] = hours
  }

  for edit parcel in today.parcels {
    if rng.chance(0.5) { parcel.promise = at("08:10") + 60 * rng.below(70) }
  }

  today
}
