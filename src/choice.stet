// Chooses which promises to keep, when they can't all be. There may be several ways to keep as
// many, and the quickest can be far from most of the other parcels. So each choice is judged by the
// whole day that it leaves.
import random { Rng }
import ./annealing { best_from, in_chains, rank }
import ./draft { Draft }
import ./moves
import ./problem { Problem }
import ./promised_day { PromisedDay }

// How many other choices of promises each chain tries, for each unit of effort.
const rival_count = 2

// How many parcels it may draw to find them, for each unit of effort. Some can't be made room for.
const attempt_count = 8

// A choice of which promises to keep, and a rough draft of the whole day around them.
data Choice { promises: Draft, whole: Draft }

fn Choice.new(problem: Problem, take promises: Draft, edit rng: Rng) -> Choice {
  var whole = copy promises
  moves.serve_quickest(problem, edit whole, edit rng)
  Choice { promises, whole }
}

fn best_choice(choices: [Choice]) -> Choice {
  choices.min_by(choice => rank(choice.whole)) else panic("there's at least one choice")
}

// The choice in `start`, and some others. For each, the van is sent to a parcel that the best so
// far leaves out, and a short search keeps what promises it can from there. That parcel stays
// unless it costs a promise.
fn rivals(
  problem: Problem,
  promised: PromisedDay,
  start: Draft,
  effort: Size,
  edit rng: Rng,
) -> List<Choice> {
  rounds = promised.round_count(1) / (2 * rival_count)  // In all, that's half of a full search.
  var found = List.filled(1, Choice(problem, start, edit rng))
  for _ in 0..effort * attempt_count {
    best = best_choice(found)
    wanted = rng.choice(best.whole.left_out(problem)) else break
    first = promised.sent_to(best.promises, wanted, edit rng) else continue
    found.push(Choice(problem, promised.annealed(first, rounds, edit rng), edit rng))
    if found.size > effort * rival_count { break }
  }

  found
}

// Whether a choice delivers more than this draft, and only lacks as many promises as a short search
// may have missed: one, and a tenth of the rest.
fn Choice.might_beat(self, best: Draft) -> Bool {
  @whole.delivered() > best.delivered() and @whole.kept() >= best.kept() - 1 - best.kept() / 10
}

// The choice, once its promises have had a full search.
fn Choice.polished(self, problem: Problem, promised: PromisedDay, effort: Size) -> Choice {
  rounds = promised.round_count(effort)
  choices = in_chains(:polishing, (edit rng) => {
    Choice(problem, promised.annealed(@promises, rounds, edit rng), edit rng)
  })

  best_choice(choices)
}

// The best draft of the whole day, given the promised day's best in `start`, which misses some. The
// best choice gets a full search, and so does one more if it might turn out better.
pub fn best_despite_clash(
  problem: Problem,
  promised: PromisedDay,
  start: Draft,
  effort: Size,
) -> Draft {
  by_chain =
    in_chains(:rival_search, (edit rng) => rivals(problem, promised, start, effort, edit rng))
  choices = by_chain.flat_map(found => found)
  nearby = moves.neighborhoods(problem)
  best = best_from(problem, nearby, best_choice(choices).promises, effort)
  hopes = choices.filter(choice => choice.might_beat(best))
  hope = hopes.max_by(choice => choice.whole.delivered()) else return best
  other = best_from(problem, nearby, hope.polished(problem, promised, effort).promises, effort)
  if rank(other) < rank(best) { other } else { best }
}
