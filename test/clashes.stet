// Plans days on which the van can only keep one district's promises, and has to choose which.
//
// A plan for one district's parcels is also a plan for the whole day, so crossing off the others
// should gain little. The search doesn't promise the best plan, so the seeds are fixed, and a tenth
// of the parcels is left for luck.
import random
import ./audit { Case }
import ./trial { Failure, Outcome, minutes }

// Each district has 12 promises. B is a minute farther, and has 120 other parcels.
fn two_equally_promised_districts() -> Case {
  var case = trial.blank_case(50)
  case.drive.add("Depot,A1,3600,\nDepot,B1,3660,\n")
  for district in ["A", "B"] {
    for door in 1..=12 {
      corner = "{district}{door}"
      case.drive.add("{corner},{district}{door + 1},30,\n")
      case.walk.add("{corner},door{corner},60\n")
      case.zones.add("Z{corner},{corner},07:00,11:00,30\n")
      case.parcels.add("p{corner},door{corner},2,12:00\n")
    }
  }

  for other in 1..=120 { case.parcels.add("m{other},doorB{other % 12 + 1},1,\n") }
  case
}

// A few districts that are an hour away, with as many promises each, though there may not be time
// for them all. Their other parcels are for the same doors, or a mailroom. Returns the town with no
// parcels, and the rows of each district's.
fn equally_promised_districts(seed: Int) -> (Case, List<Text>) {
  var rng = random.new(seed), case = trial.blank_case(50), lists = List<Text>()
  doors = [5, 12, 18][seed % 3]
  promise = ["10:30", "12:00"][rng.below(2)]
  for district in 0..rng.between(2, 5) {
    case.drive.add("Depot,{district}-0,{rng.between(3600, 3700)},\n")
    case.walk.add("{district}-0,mail{district},40\n")
    var list = ""
    for door in 0..doors {
      corner = "{district}-{door}"
      case.drive.add("{corner},{district}-{door + 1},{rng.between(25, 35)},\n")
      case.walk.add("{corner},door{corner},{rng.between(50, 60)}\n")
      case.zones.add("Z{corner},{corner},07:00,11:00,30\n")
      list.add("p{corner},door{corner},2,{promise}\n")
    }

    has_mailroom = rng.chance(0.5)
    for other in 0..[0, 10, 40, 120][rng.below(4)] {
      address = if has_mailroom { "mail{district}" } else { "door{district}-{rng.below(doors)}" }
      list.add("m{district}-{other},{address},0.5,\n")
    }

    lists.push(list)
  }

  (case, lists)
}

fn outcome_with(name: Str, town: Case, rows: Str) -> Outcome {
  trial.plan(name, Case { ..town, parcels: town.parcels + rows }).outcome
}

fn main() {
  known = Outcome { kept: 12, delivered: 132, returns: minutes("11:49") }
  name = "the town with two districts"
  trial.expect_as_good(name, trial.plan(name, two_equally_promised_districts()).outcome, known)

  for seed in 0..18 {
    (town, lists) = equally_promised_districts(seed)
    whole = outcome_with("town {seed}", town, lists.join(""))
    for list in lists {
      part = outcome_with("a part of town {seed}", town, list)
      if (whole.kept, 10 * whole.delivered) < (part.kept, 9 * part.delivered) {
        fail Failure { message: "town {seed} gets {whole}, but one district alone gets {part}" }
      }
    }
  }
}
