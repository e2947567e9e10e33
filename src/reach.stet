// Which places can be reached in a given time, by any route. The check uses this to show that
// there's no way to deliver a parcel, so it's proved, and shares nothing with the search's travel
// tables.
import ./network { Network, Place }
import ./rules { Way, is_trip, is_within }
import ./trips

// A place to set out from, and how many seconds there are to travel.
pub data Start { place: Place, seconds: Int }

// Whether there's a way to the place from any of the starts, with this many seconds left over.
pub spec fn can_spare(network: Network, starts: [Start], place: Place, spare: Int) -> Bool {
  any start in starts {
    is_within(network, start.place, place, start.seconds - spare)
  }
}

const too_far = -1

// For each place, the most time that can be left on getting there, or `too_far` if it runs out
// first.
pub fn time_left(network: Network, starts: [Start]) -> List<Int> {
  claim every place, left in result {
    every spare: Size { can_spare(network, starts, place, spare) == (spare <= left) }
  }

  left = spread(network, starts)
  if not is_settled(network, starts, left) { panic("Dijkstra's algorithm tries every link") }
  prove every place, most in left {
    every spare: Size { can_spare(network, starts, place, spare) == (spare <= most) }
  } by {
    is_the_most(network, starts, left, place)
  }

  left
}

// Dijkstra's algorithm. Each time that it gives is that of a real route.
fn spread(network: Network, starts: [Start]) -> List<Int> {
  claim are_real(network, starts, result)

  var left = List.filled(network.place_count(), too_far), waiting = Heap<Start>()
  for start in starts {
    proof trips.stay_put(network, start.place)
    if start.seconds <= left[start.place] { continue }
    left[start.place] = start.seconds
    waiting.push(start, has_more_time)
  }

  while waiting.pop(has_more_time) is some(here) {
    invariant are_real(network, starts, left)

    if here.seconds < left[here.place] { continue }
    for id in network.links_from(here.place) {
      link = network.links[id]
      onward = Start { place: link.to, seconds: left[link.from] - link.seconds }
      if onward.seconds <= left[link.to] or onward.seconds < 0 { continue }
      proof spare_after(network, starts, id, left[link.from])
      left[link.to] = onward.seconds
      waiting.push(onward, has_more_time)
    }
  }

  left
}

fn has_more_time(one: Start, other: Start) -> Bool { one.seconds > other.seconds }

spec fn are_real(network: Network, starts: [Start], left: [Int]) -> Bool {
  every place, spare in left { spare < 0 or can_spare(network, starts, place, spare) }
}

// Whether no start and no link would leave more time anywhere.
fn is_settled(network: Network, starts: [Start], left: [Int]) -> Bool {
  claim if result {
    starts_are_settled(starts, left) and links_are_settled(network, left)
  }

  starts.all(
    start => start.place < left.size and left[start.place] >= start.seconds or start.seconds < 0
  )
    and network.links.all(
      link => link.from < left.size
        and link.to < left.size
        and (left[link.from] < link.seconds or left[link.to] >= left[link.from] - link.seconds)
    )
}

spec fn starts_are_settled(starts: [Start], left: [Int]) -> Bool {
  every start in starts { has_left(left, start.place, start.seconds) }
}

spec fn links_are_settled(network: Network, left: [Int]) -> Bool {
  every link in network.links {
    link.from < left.size and has_left(left, link.to, left[link.from] - link.seconds)
  }
}

spec fn has_left(left: [Int], place: Place, spare: Int) -> Bool {
  spare < 0 or (place < left.size and left[place] >= spare)
}

proof fn spare_after(network: Network, starts: [Start], id: Size, spare: Int) {
  require id < network.links.size, can_spare(network, starts, network.links[id].from, spare)
  claim can_spare(network, starts, network.links[id].to, spare - network.links[id].seconds)

  spec link = network.links[id]
  trips.one_link(network, id)
  prove every start in starts {
    if is_within(network, start.place, link.from, start.seconds - spare) {
      is_within(network, start.place, link.to, start.seconds - spare + link.seconds)
    }
  } by {
    trips.join(network, start.place, link.from, link.to, start.seconds - spare, link.seconds)
  }
}

proof fn is_the_most(network: Network, starts: [Start], left: [Int], place: Place) {
  require place < left.size, are_real(network, starts, left)
  require starts_are_settled(starts, left), links_are_settled(network, left)
  claim every spare: Size {
    can_spare(network, starts, place, spare) == (spare <= left[place])
  }

  prove every start in starts {
    every spare: Size {
      every way: Way {
        if is_trip(network, way.links, start.place, place, start.seconds - spare) {
          spare <= left[place]
        }
      }
    }
  } by {
    no_route_beats(network, left, start, way.links, place, spare)
  }
}

proof fn no_route_beats(
  network: Network,
  left: [Int],
  start: Start,
  route: [Size],
  to: Place,
  spare: Int,
) {
  require links_are_settled(network, left), has_left(left, start.place, start.seconds)
  require is_trip(network, route, start.place, to, start.seconds - spare)
  claim has_left(left, to, spare)

  if route.last() is some(id) {
    link = network.links[id]
    no_route_beats(network, left, start, route[..route.size - 1], link.from, spare + link.seconds)
  }
}
