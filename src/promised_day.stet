// The day with only its promised parcels, and the searches that are made of it. It has a type of
// its own so that it can't be passed where the whole day's Problem is meant, or the other way
// round.
import random { Rng }
import ./annealing
import ./draft { Draft }
import ./moves
import ./problem { AddressId, Item, Problem }

pub type PromisedDay { problem: Problem, nearby: List<List<AddressId>> }

pub fn PromisedDay.new(whole: Problem) -> PromisedDay {
  problem = whole.promised_only()
  PromisedDay { nearby: moves.neighborhoods(problem), problem }
}

// A draft that keeps as many promises as a full search can, and has no other parcels.
pub fn PromisedDay.best_draft(self, effort: Size) -> Draft {
  annealing.best_from(@problem, @nearby, Draft.empty(@problem), effort)
}

// Whether one of this day's drafts keeps every promise.
pub fn PromisedDay.is_kept_by(self, draft: Draft) -> Bool { draft.left_out(@problem).is_empty() }

// The draft with some stops given up to make room for this parcel, which needn't be promised. It's
// none if that didn't make room.
pub fn PromisedDay.sent_to(self, draft: Draft, wanted: Item, edit rng: Rng) -> Draft? {
  next = moves.overhauled(@problem, draft, wanted, spared: Set(), edit rng)
  if next.parcels().has(wanted.parcel) { next } else { none }
}

// How many rounds a full search has.
pub fn PromisedDay.round_count(self, effort: Size) -> Int {
  annealing.round_count(@nearby.size, effort)
}

pub fn PromisedDay.annealed(self, first: Draft, rounds: Int, edit rng: Rng) -> Draft {
  annealing.anneal(@problem, @nearby, first, settled: Set(), rounds, edit rng)
}
