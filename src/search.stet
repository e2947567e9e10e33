// Looks for a good draft. annealing.stet does the searching, with the changes in moves.stet.
//
// Promises come before all else, so they get a search of their own first. The other parcels are
// then fitted around those that it keeps, which later rounds may still move, or trade for others.
// If it can't keep them all, choice.stet decides which to keep.
//
// The seeds and the number of rounds are fixed, so the same day always gets the same plan.
import ./annealing
import ./choice
import ./draft { Draft }
import ./moves
import ./problem { Problem }
import ./promised_day { PromisedDay }

pub const usual_effort = 5

pub fn best_draft(problem: Problem, effort: Size) -> Draft {
  var start = Draft.empty(problem)
  if problem.addresses.any(address => address.items.any(item => item.is_promised())) {
    promised = PromisedDay(problem)
    start = promised.best_draft(effort)
    if not promised.is_kept_by(start) {
      return choice.best_despite_clash(problem, promised, start, effort)
    }
  }

  annealing.best_from(problem, moves.neighborhoods(problem), start, effort)
}
