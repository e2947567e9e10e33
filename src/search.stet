// Looks for a good draft by simulated annealing. Each round takes a few addresses out and puts them
// back, and a slightly worse draft is sometimes kept, less often as the search goes on. If the day
// is overfull, some larger changes come first, to choose which of the work to take on.
//
// Promises come before all else, so they get a search of their own first. The other parcels are
// then fitted around those that it keeps, which later rounds may still move, or trade for others.
// If it can't keep them all, other choices of promises are judged by the day that they leave.
//
// The seeds and the number of rounds are fixed, so the same day always gets the same plan.
import parallel
import random { Rng }
import ./day { ParcelId }
import ./draft { Draft }
import ./moves
import ./problem { AddressId, Problem }
import ./timetable

pub const usual_effort = 5

// The number of searches. They run side by side, and the best result wins.
const chain_count = 4

// How many times an overfull day's first draft is overhauled, for each unit of effort.
const overhaul_count = 8

// How many other choices of promises each search tries, for each unit of effort.
const rival_count = 2

// About how many seconds worse a draft can be and still be kept, at the start and at the end.
const first_temperature = 400.0
const last_temperature = 6.0

// Rounds are cheap on a tiny day, so it gets some extra. They get slower as the day grows, so a
// very large one doesn't get more of them.
fn round_count(address_count: Size, effort: Size) -> Int {
  if address_count == 0 { 0 } else { effort * 80 * min(address_count + 5, 200) }
}

// Once the day is full, a round can't free the time for a long drive or for many reloads, however
// many parcels they would deliver. So the first draft has to be of roughly the right work.
fn first_draft(problem: Problem, start: Draft, effort: Size, edit rng: Rng) -> Draft {
  var draft = copy start
  promised = start.parcels()
  everywhere = List.filled_by(problem.addresses.size, id => AddressId(id))
  moves.serve_all(problem, edit draft, everywhere, spared: promised, edit rng)
  for _ in 0..effort * overhaul_count {
    left_out = draft.left_out(problem)
    wanted = rng.choice(left_out) else break
    next = moves.overhauled(problem, draft, wanted, promised, edit rng)
    if rank(next) < rank(draft) { draft = next }
  }

  draft
}

// Lower is better: the most promises, the most parcels, the earliest finish, then the least work.
data Rank { shortfall: (Int, Int), returns: Int, time_cost: Int }
Rank is Ordered

fn rank(draft: Draft) -> Rank {
  Rank {
    shortfall: (-draft.kept(), -draft.delivered()),
    returns: draft.timetable.returns,
    time_cost: draft.timetable.time_cost(),
  }
}

fn anneal(
  problem: Problem,
  nearby: [List<AddressId>],
  first: Draft,
  promised: Set<ParcelId>,
  rounds: Int,
  edit rng: Rng,
) -> Draft {
  var current = copy first, best = copy first, best_rank = rank(best), current_rank = best_rank
  for round in 0..rounds {
    progress = F64(round) / F64(rounds)
    temperature = first_temperature * (last_temperature / first_temperature).pow(progress)
    tolerance = -temperature * F64(timetable.finish_weight + 1) * (1.0 - rng.float()).ln()

    next = moves.varied(problem, current, nearby, promised, edit rng) else continue
    next_rank = rank(next)
    if next_rank < best_rank { (best, best_rank) = (copy next, next_rank) }
    is_tolerable = next_rank.shortfall == current_rank.shortfall
      and F64(next_rank.time_cost - current_rank.time_cost) <= tolerance
    if next_rank.shortfall < current_rank.shortfall or is_tolerable {
      (current, current_rank) = (next, next_rank)
    }
  }

  best.fill(problem)
  best
}

// `start` has the promised parcels that have been found room for, if any, and hardly anything else.
fn best_from(problem: Problem, start: Draft, effort: Size) -> Draft {
  nearby = moves.neighborhoods(problem)
  drafts = parallel.filled_by(chain_count, chain => {
    var rng = random.stream(0, chain)
    first = first_draft(problem, start, effort, edit rng)
    anneal(problem, nearby, first, start.parcels(), round_count(nearby.size, effort), edit rng)
  })

  drafts.min_by(draft => rank(draft)) else panic("there's at least one chain")
}

// A choice of which promises to keep, and a rough draft of the whole day around them.
data Choice { promises: Draft, whole: Draft }

fn Choice.new(problem: Problem, take promises: Draft, edit rng: Rng) -> Choice {
  var whole = copy promises
  moves.serve_quickest(problem, edit whole, edit rng)
  Choice { promises, whole }
}

fn best_choice(choices: [Choice]) -> Choice {
  choices.min_by(choice => rank(choice.whole)) else panic("there's at least one choice")
}

// The choice in `start`, and some others. For each, the van is sent to a parcel that the best so
// far leaves out, and a short search keeps what promises it can from there. That parcel stays
// unless it costs a promise. `only` is the day with just its promised parcels.
fn rivals(problem: Problem, only: Problem, start: Draft, effort: Size, chain: Int) -> List<Choice> {
  nearby = moves.neighborhoods(only)
  rounds = round_count(nearby.size, 1) / (2 * rival_count)  // In all, that's half of a full search.
  var rng = random.stream(1, chain), found = List.filled(1, Choice(problem, start, edit rng))
  for _ in 0..effort * overhaul_count {
    best = best_choice(found)
    wanted = rng.choice(best.whole.left_out(problem)) else break
    first = moves.overhauled(only, best.promises, wanted, Set(), edit rng)
    if not first.parcels().has(wanted.parcel) { continue }
    found.push(Choice(problem, anneal(only, nearby, first, Set(), rounds, edit rng), edit rng))
    if found.size > effort * rival_count { break }
  }

  found
}

// Whether a choice delivers more than this draft, and only lacks as many promises as a short search
// may have missed: one, and a tenth of the rest.
fn Choice.might_beat(self, best: Draft) -> Bool {
  @whole.delivered() > best.delivered() and @whole.kept() >= best.kept() - 1 - best.kept() / 10
}

// The choice, once its promises have had a full search.
fn Choice.polished(self, problem: Problem, only: Problem, effort: Size) -> Choice {
  nearby = moves.neighborhoods(only)
  rounds = round_count(nearby.size, effort)
  choices = parallel.filled_by(chain_count, chain => {
    var rng = random.stream(2, chain)
    Choice(problem, anneal(only, nearby, @promises, Set(), rounds, edit rng), edit rng)
  })

  best_choice(choices)
}

// If some promises have to be missed, there may be several ways to keep as many as `start` does.
// The quickest of those can be far from most of the other parcels.
fn best_despite_clash(problem: Problem, only: Problem, start: Draft, effort: Size) -> Draft {
  by_chain = parallel.filled_by(chain_count, chain => rivals(problem, only, start, effort, chain))
  choices = by_chain.flat_map(found => found)
  best = best_from(problem, best_choice(choices).promises, effort)
  hopes = choices.filter(choice => choice.might_beat(best))
  hope = hopes.max_by(choice => choice.whole.delivered()) else return best
  other = best_from(problem, hope.polished(problem, only, effort).promises, effort)
  if rank(other) < rank(best) { other } else { best }
}

pub fn best_draft(problem: Problem, effort: Size) -> Draft {
  var start = Draft.empty(problem)
  if problem.addresses.any(address => address.items.any(item => item.is_promised())) {
    only = problem.promised_only()
    start = best_from(only, start, effort)
    if not start.left_out(only).is_empty() {
      return best_despite_clash(problem, only, start, effort)
    }
  }

  best_from(problem, start, effort)
}
