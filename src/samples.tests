// Days for the tests to share.
import ./clock { Time }
import ./day { Day, Shift }
import ./input { Files }

pub fn at(text: Str) -> Time { clock.parse(text) else panic("a test's time is well formed") }

pub fn shift() -> Shift {
  Shift {
    starts: at("08:00"),
    ends: at("18:00"),
    capacity: 50,
    park: 180,
    load: 60,
    handover: 120,
    away: 1800,
  }
}

// One street, with the time that it takes to walk each part. The van can only reach West and East.
//
//     West --1 min-- A --1 min-- B --10 min-- C --1 min-- East
pub fn street(
  zones: Str = "W,West,07:00,19:00,30\nE,East,07:00,19:00,30",
  parcels: Str = "a,A,10\nb,B,10\nc,C,10",
) -> Files {
  Files {
    drive: "from,to,seconds,one_way\nDepot,West,600,\nWest,East,120,yes\nEast,Depot,600,no\n",
    walk: "from,to,seconds\nWest,A,60\nA,B,60\nB,C,600\nC,East,60\n",
    zones: "zone,place,opens,closes,limit_minutes\n{zones}\n",
    parcels: "parcel,address,kg\n{parcels}\n",
  }
}

pub fn day_of(files: Files, with_shift: Shift = shift()) -> Day {
  input.read_day(files, "Depot", with_shift) catch _ { panic("a sample is well formed") }
}
