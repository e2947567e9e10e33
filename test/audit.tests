// An audit that passed everything would be no use, so these spoil a good sheet in each way.

// The kind of thing that's wrong with a sheet.
fn fault(case: Case, printed: Str) -> Text {
  found = complaint(case, printed) else return "nothing"
  found.cut(':').0
}

// What's wrong, if a phrase is replaced in the files and on the sheet.
fn spoiled(take case: Case, printed: Str, phrase: Str, other: Str) -> Text {
  case.drive = case.drive.replace(phrase, other)
  case.walk = case.walk.replace(phrase, other)
  case.zones = case.zones.replace(phrase, other)
  case.parcels = case.parcels.replace(phrase, other)
  case.hours = case.hours.replace(phrase, other)
  fault(case, printed.replace(phrase, other))
}

// The sheet below has no time to spare in a zone, on the road or at the end of the shift.
fn tight_case() -> Case {
  Case {
    drive: "from,to,seconds,one_way\nDepot,West,600,\nWest,East,120,yes\nEast,Depot,600,no",
    walk: "from,to,seconds\nWest,A,60\nA,B,60\nC,East,60",
    zones: "zone,place,opens,closes,limit_minutes\nW,West,08:15,08:22,12\nE,East,22:00,09:00,\nW,West,08:10,08:15,12\nE,East,09:00,10:00,8",
    parcels: "parcel,address,kg\na,A,19.5\nb,B,30.5\nc,C,50\nc2,C,50\nanvil,A,70",
    kilograms: 50,
    end: seconds("09:20"),
  }
}

const sheet = """
  4 of 5 parcels to deliver, in 3 stops and 3 loops.
  1 h 20 min in all: 22 min driving, 28 min parked, 30 min waiting.

  08:00  Start at Depot
  08:00  Drive to West

  08:10  Stop 1: park in zone W at West (08:10-08:22, 12 min limit)
  08:13    Loop 1: take a, b (50 kg)
  08:15      A: a
  08:18      B: b
               via A
  08:22      Back at the van
  08:22  Drive to East

  08:24  Stop 2: park in zone E at East (00:00-09:00, no limit)
  08:27    Loop 1: take c (50 kg)
  08:29      C: c
  08:32      Back at the van
  08:32  Pull out
         Wait 30 min, outside any loading zone

  09:02  Stop 3: park in zone E at East (09:00-10:00, 8 min limit)
  09:05    Loop 1: take c2 (50 kg)
  09:07      C: c2
  09:10      Back at the van
  09:10  Drive to Depot

  09:20  Finish at Depot

  Undeliverable:
    anvil (A, 70 kg): too heavy for the hand truck
  """

expect complaint(tight_case(), sheet) is none

fn in_tight_case(phrase: Str, other: Str) -> Text { spoiled(tight_case(), sheet, phrase, other) }

test in_tight_case {
  "08:00  Start", "07:59  Start"                         => "there isn't time for this"
  "08:24  Stop", "08:23  Stop"                           => "there isn't time for this"
  "08:18      B", "08:17      B"                         => "there isn't time for this"
  "09:20  Finish", "09:19  Finish"                       => "there isn't time for this"
  "09:20  Finish", "09:21  Finish"                       => "the shift is over"
  "East,Depot,600", "East,Depot,601"                     => "the shift is over"
  "West,East,120", "East,West,120"                       => "nothing leads that way"
  "via A", "via C"                                       => "nothing leads that way"
  "Drive to East", "Drive to West"                       => "the van isn't on its way there"
  "zone W at", "zone E at"                               => "the zone is somewhere else"
  "A,B,60", "A,B,61"                                     => "the zone has closed"
  "09:10  Drive", "09:11  Drive"                         => "the stay is over the limit"
  "(09:00-10:00", "(09:03-10:00"                         => "the zone isn't open yet"
  "08:15,08:22,12", "08:16,08:22,12"                     => "the sign doesn't say that"
  "08:15,08:22,12", "08:15,08:22,13"                     => "the sign doesn't say that"
  "22:00,09:00,", "22:00,09:00,5"                        => "the sign doesn't say that"
  "22:00,09:00,", "22:00,24:00,"                         => "the sign doesn't say that"
  "09:02  Stop", "09:01  Stop"                           => "the van is back too soon"
  "Wait 30", "Wait 29"                                   => "the wait is wrong"
  "Wait 30 min", "Wait 30 min 1 s"                       => "the wait is wrong"
  "Depot,West,600", "Depot,West,599"                     => "the wait is wrong"
  "a,A,19.5", "a,A,19.501"                               => "the hand truck is overloaded"
  "a,A,19.5", "a,A,19"                                   => "the weight is wrong"
  "a,A,", "a,B,"                                         => "a parcel is for another address"
  "C: c2", "C: c"                                        => "a parcel isn't on the hand truck"
  "09:07      C: c2", ""                                 => "a parcel wasn't handed over"
  "08:32      Back at the van", ""                       => "the driver isn't at the van"
  "09:20  Finish at Depot", ""                           => "the van isn't back"
  "anvil (A, 70 kg): too heavy", "c (C, 50 kg): no room" => "c is listed 2 times"
  "\n  anvil (A, 70 kg): too heavy for the hand truck", "" => "anvil is listed 0 times"
  "(A, 70 kg)", "(B, 70 kg)"                             => "that isn't the parcel's label"
  "too heavy", "no room"                                 => "the reason is wrong"
  "28 min parked", "27 min parked"                       => "the summary is wrong"
}

fn timed_case() -> Case {
  Case {
    drive: "from,to,seconds,one_way\nDepot,West,600,",
    walk: "from,to,seconds\nWest,A,60\nA,B,70",
    zones: "zone,place,opens,closes,limit_minutes\nW,West,07:00,18:00,30",
    parcels: "parcel,address,kg,deliver_by\nb,B,1,08:46\na,A,1,08:25\na2,A,1,08:26\nanvil,A,70,12:00",
    hours: "address,opens,closes\nB,08:46,08:47\nA,22:00,08:27\nB,08:45,08:46",
    kilograms: 50,
  }
}

const timed_sheet = """
  3 of 4 parcels to deliver, in 1 stop and 1 loop.
  50 min in all: 20 min driving, 30 min parked, 10 s waiting.
  Promised times kept: 0 of 4.

  08:09  Start at Depot
  08:09  Drive to West
         Wait 10 s, outside any loading zone

  08:19  Stop 1: park in zone W at West (07:00-18:00, 30 min limit)
  08:22    Loop 1: take a, a2, b (3 kg)
  08:24      A (open 00:00-08:27): a (by 08:25), a2 (by 08:26)
             Wait 17 min 40 s at the door
  08:45      B (open 08:45-08:47): b (by 08:46)
               via A
  08:49      Back at the van
  08:49  Drive to Depot

  08:59  Finish at Depot

  Late:
    b (B): promised by 08:46, 1 min late
    a (A): promised by 08:25, 1 min 10 s late
    a2 (A): promised by 08:26, 10 s late

  Undeliverable:
    anvil (A, 70 kg): too heavy for the hand truck
  """

expect complaint(timed_case(), timed_sheet) is none

fn in_timed_case(phrase: Str, other: Str) -> Text {
  spoiled(timed_case(), timed_sheet, phrase, other)
}

test in_timed_case {
  "08:27", "08:26"                               => "the wait at the door is wrong"
  "B,08:46,08:47\n", ""                          => "the address is closed"
  "B,08:45", "B,08:44"                           => "the wait at the door is wrong"
  "17 min 40 s", "17 min 39 s"                   => "the wait at the door is wrong"
  "A,22:00", "A,08:25"                           => "the wait at the door is wrong"
  "08:45      B", "08:44      B"                 => "there isn't time for this"
  "B,08:46,08:47", "B,08:46,08:48"               => "the hours are wrong"
  "A,22:00,08:27\n", ""                          => "the hours are wrong"
  " (by 08:25)", ""                              => "the promise is wrong"
  "a,A,1,08:25", "a,A,1,"                        => "the promise is wrong"
  "1 min 10 s late", "1 min 11 s late"           => "the late list is wrong"
  "\n  a2 (A): promised by 08:26, 10 s late", "" => "the late list is wrong"
  "08:26", "08:27"                               => "the late list is wrong"
  "0 of 4.", "1 of 4."                           => "the summary is wrong"
}

test "the van can't park later than it has to, nor leave the driver to wait at the first door" {
  longer_limit = Case { ..timed_case(), zones: timed_case().zones.replace(",30", ",31") }
  expect complaint(longer_limit, timed_sheet.replace("30 min limit", "31 min limit"))
    == "the wait is wrong: 08:49  Drive to Depot"

  opens_later = Case { ..timed_case(), hours: timed_case().hours.replace("22:00", "08:25") }
  waits = timed_sheet.replace("08:24      A", "           Wait 50 s at the door\n08:25      A")
  expect fault(opens_later, waits) == "the driver waits at the first door"
}

// What's wrong with the timed sheet on a Monday, if the zone's row and A's have these days.
fn on_monday(zone_days: Str, door_days: Str) -> Text {
  case = Case {
    ..timed_case(),
    zones: "zone,place,opens,closes,limit_minutes,days\nW,West,07:00,18:00,30,{zone_days}",
    hours: "address,opens,closes,days\nB,08:45,08:47,\nA,22:00,08:27,{door_days}",
    day: 0,
  }

  fault(case, timed_sheet)
}

test on_monday {
  "Wed fri-MON", "Sun" => "nothing"
  "Tue-Sun", "Sun"     => "the sign doesn't say that"
  "Mon-Mon", "Mon"     => "the wait at the door is wrong"
  "", "Tue-Sat"        => "the address is closed"
}

// What's wrong with giving this reason for a parcel on Sunday, when both zones are shut.
fn on_sunday(address: Str, reason: Str) -> Text {
  case = Case {
    drive: "from,to,seconds,one_way\nDepot,West,600,\nDepot,East,600,yes",
    walk: "from,to,seconds\nWest,A,60\nEast,B,60\nC,Pier,60",
    zones: "zone,place,opens,closes,limit_minutes,days\nW,West,07:00,18:00,,Sat\nE,East,07:00,18:00,,Sat",
    parcels: "parcel,address,kg\np,{address},1",
    kilograms: 50,
    day: 6,
  }

  summary = "0 of 1 parcel to deliver, so the van stays at the depot."
  fault(case, "{summary}\n\nUndeliverable:\n  p ({address}, 1 kg): {reason}")
}

test on_sunday {
  "A", "no zone's hours" => "nothing"
  "A", no_walk           => "the reason is wrong"
  "A", no_drive          => "the reason is wrong"
  "B", no_drive          => "nothing"
  "B", no_walk           => "the reason is wrong"
  "C", no_walk           => "nothing"
  "C", "no zone's hours" => "the reason is wrong"
}
