// Improves a draft by simulated annealing. Each round tries one move, and a slightly worse draft is
// sometimes kept, less often as the search goes on. If the day is overfull, some larger changes
// come first, to choose which of the work to take on.
import parallel
import random { Rng }
import ./day { ParcelId }
import ./draft { Draft }
import ./moves
import ./problem { AddressId, Problem }
import ./timetable

// The number of searches, or chains, that run side by side.
const chain_count = 4

// How many times an overfull day's first draft is overhauled, for each unit of effort.
const overhaul_count = 8

// About how many seconds worse a draft can be and still be kept, at the start and at the end.
const first_temperature = 400.0
const last_temperature = 6.0

// The parts of the search. Each has a seed of its own, so that none repeats another's draws. The
// seeds are arbitrary, but changing one changes the plans.
pub table Stage | seed: Int {
  main_search   | 0
  rival_search  | 1
  polishing     | 2
}

// Runs a stage's chains side by side, each with its own random numbers.
pub fn in_chains<T>(stage: Stage, search: pure fn(edit Rng) -> T) -> List<T> {
  parallel.filled_by(chain_count, chain => {
    var rng = random.stream(stage.seed, chain)
    search(edit rng)
  })
}

// Rounds are cheap on a tiny day, so it gets some extra. They get slower as the day grows, so a
// very large one doesn't get more of them.
pub fn round_count(address_count: Size, effort: Size) -> Int {
  if address_count == 0 { 0 } else { effort * 80 * min(address_count + 5, 200) }
}

// Once the day is full, a round can't free the time for a long drive or for many reloads, however
// many parcels they would deliver. So the first draft has to be of roughly the right work.
fn first_draft(problem: Problem, start: Draft, effort: Size, edit rng: Rng) -> Draft {
  var draft = copy start
  settled = start.parcels()
  everywhere = List.filled_by(problem.addresses.size, id => AddressId(id))
  moves.serve_all(problem, edit draft, everywhere, spared: settled, edit rng)
  for _ in 0..effort * overhaul_count {
    left_out = draft.left_out(problem)
    wanted = rng.choice(left_out) else break
    next = moves.overhauled(problem, draft, wanted, spared: settled, edit rng)
    if rank(next) < rank(draft) { draft = next }
  }

  draft
}

// Lower is better: the most promises, the most parcels, the earliest finish, then the least work.
pub data Rank { shortfall: (Int, Int), returns: Int, time_cost: Int }
pub Rank is Ordered

pub fn rank(draft: Draft) -> Rank {
  Rank {
    shortfall: (-draft.kept(), -draft.delivered()),
    returns: draft.timetable.returns,
    time_cost: draft.timetable.time_cost(),
  }
}

// The best draft that these rounds find. Many of them leave the parcels in `settled` where they
// are.
pub fn anneal(
  problem: Problem,
  nearby: [List<AddressId>],
  first: Draft,
  settled: Set<ParcelId>,
  rounds: Int,
  edit rng: Rng,
) -> Draft {
  var current = copy first, best = copy first, best_rank = rank(best), current_rank = best_rank
  for round in 0..rounds {
    progress = F64(round) / F64(rounds)
    temperature = first_temperature * (last_temperature / first_temperature).pow(progress)
    tolerance = -temperature * F64(timetable.finish_weight + 1) * (1.0 - rng.float()).ln()

    next = moves.varied(problem, current, nearby, settled, edit rng) else continue
    next_rank = rank(next)
    if next_rank < best_rank { (best, best_rank) = (copy next, next_rank) }
    is_tolerable = next_rank.shortfall == current_rank.shortfall
      and F64(next_rank.time_cost - current_rank.time_cost) <= tolerance
    if next_rank.shortfall < current_rank.shortfall or is_tolerable {
      (current, current_rank) = (next, next_rank)
    }
  }

  best.fill(problem)
  best
}

// The best draft that's found by adding the rest of the parcels to `start`. Those that it already
// has were placed with care, so the first draft is built around them.
pub fn best_from(problem: Problem, nearby: [List<AddressId>], start: Draft, effort: Size) -> Draft {
  drafts = in_chains(:main_search, (edit rng) => {
    first = first_draft(problem, start, effort, edit rng)
    anneal(problem, nearby, first, start.parcels(), round_count(nearby.size, effort), edit rng)
  })

  drafts.min_by(draft => rank(draft)) else panic("there's at least one chain")
}
