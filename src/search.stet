// Looks for a good draft.
//
// Promises come before all else, so they get a search of their own first. The other parcels are
// then fitted around those that it keeps, which later rounds may still move, or trade for others.
// If it can't keep them all, other choices of promises are judged by the day that they leave.
//
// The seeds and the number of rounds are fixed, so the same day always gets the same plan.
import random { Rng }
import ./annealing { anneal, best_from, in_chains, rank, round_count }
import ./draft { Draft }
import ./moves
import ./problem { Problem }

pub const usual_effort = 5

// How many other choices of promises each search tries, for each unit of effort.
const rival_count = 2

// How many parcels it may draw to find them, for each unit of effort. Some can't be made room for.
const attempt_count = 8

// A choice of which promises to keep, and a rough draft of the whole day around them.
data Choice { promises: Draft, whole: Draft }

fn Choice.new(problem: Problem, take promises: Draft, edit rng: Rng) -> Choice {
  var whole = copy promises
  moves.serve_quickest(problem, edit whole, edit rng)
  Choice { promises, whole }
}

fn best_choice(choices: [Choice]) -> Choice {
  choices.min_by(choice => rank(choice.whole)) else panic("there's at least one choice")
}

// The choice in `start`, and some others. For each, the van is sent to a parcel that the best so
// far leaves out, and a short search keeps what promises it can from there. That parcel stays
// unless it costs a promise. `only` is the day with just its promised parcels.
fn rivals(
  problem: Problem,
  only: Problem,
  start: Draft,
  effort: Size,
  edit rng: Rng,
) -> List<Choice> {
  nearby = moves.neighborhoods(only)
  rounds = round_count(nearby.size, 1) / (2 * rival_count)  // In all, that's half of a full search.
  var found = List.filled(1, Choice(problem, start, edit rng))
  for _ in 0..effort * attempt_count {
    best = best_choice(found)
    wanted = rng.choice(best.whole.left_out(problem)) else break
    first = moves.overhauled(only, best.promises, wanted, Set(), edit rng)
    if not first.parcels().has(wanted.parcel) { continue }
    found.push(Choice(problem, anneal(only, nearby, first, Set(), rounds, edit rng), edit rng))
    if found.size > effort * rival_count { break }
  }

  found
}

// Whether a choice delivers more than this draft, and only lacks as many promises as a short search
// may have missed: one, and a tenth of the rest.
fn Choice.might_beat(self, best: Draft) -> Bool {
  @whole.delivered() > best.delivered() and @whole.kept() >= best.kept() - 1 - best.kept() / 10
}

// The choice, once its promises have had a full search.
fn Choice.polished(self, problem: Problem, only: Problem, effort: Size) -> Choice {
  nearby = moves.neighborhoods(only)
  rounds = round_count(nearby.size, effort)
  choices = in_chains(:polishing, (edit rng) => {
    Choice(problem, anneal(only, nearby, @promises, Set(), rounds, edit rng), edit rng)
  })

  best_choice(choices)
}

// If some promises have to be missed, there may be several ways to keep as many as `start` does.
// The quickest of those can be far from most of the other parcels.
fn best_despite_clash(problem: Problem, only: Problem, start: Draft, effort: Size) -> Draft {
  by_chain = in_chains(:rival_search, (edit rng) => rivals(problem, only, start, effort, edit rng))
  choices = by_chain.flat_map(found => found)
  best = best_from(problem, best_choice(choices).promises, effort)
  hopes = choices.filter(choice => choice.might_beat(best))
  hope = hopes.max_by(choice => choice.whole.delivered()) else return best
  other = best_from(problem, hope.polished(problem, only, effort).promises, effort)
  if rank(other) < rank(best) { other } else { best }
}

pub fn best_draft(problem: Problem, effort: Size) -> Draft {
  var start = Draft.empty(problem)
  if problem.addresses.any(address => address.items.any(item => item.is_promised())) {
    only = problem.promised_only()
    start = best_from(only, start, effort)
    if not start.left_out(only).is_empty() {
      return best_despite_clash(problem, only, start, effort)
    }
  }

  best_from(problem, start, effort)
}
