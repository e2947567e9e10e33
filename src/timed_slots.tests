import ./samples { random_timed_day }
import ./time_window { all_day }

// Zones that are always open, with no limit, never make the van park later for more work.
test "trying only a few of a stay's slots never misses the cheapest" (seed: u32) {
  today = random_timed_day(seed, 8, 3, 25)
  var problem = Problem(today), draft = Draft.empty(problem)
  for edit windows in problem.windows { windows = copy all_day }
  for item in draft.left_out(problem) {
    items = [item]
    batch = Batch(problem, items)
    for at, stay in draft.timetable.stays {
      costs = slots_in(problem, draft, at, batch, () => false).filter_map(timed => {
        var stays = copy draft.timetable.stays
        stays[at] = with_batch(problem, stay, timed, batch)
        Timetable.of(problem, stays)?.cost
      })

      cheapest = in_timed_stay(problem, draft, at, batch, () => false, Int.max_value())
      expect cheapest?.cost == costs.min()
    }

    _ = draft.add(problem, items, problem.addresses[item.address].zones, () => false)
  }
}
