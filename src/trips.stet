// Facts about trips through a network, for the proofs that reason about every possible route.
import ./network { Network, Place, are_mirrored }
import ./rules { Way, is_trip, is_within }

pub proof fn stay_put(network: Network, place: Place) {
  claim is_within(network, place, place, 0)

  by_way_of(network, Way { links: [] }, place, place, 0)
}

pub proof fn one_link(network: Network, id: Size) {
  require id < network.links.size

  spec link = network.links[id]
  claim is_within(network, link.from, link.to, link.seconds)

  by_way_of(network, Way { links: [id] }, link.from, link.to, link.seconds)
}

proof fn by_way_of(network: Network, way: Way, from: Place, to: Place, seconds: Int) {
  require is_trip(network, way.links, from, to, seconds)
  claim is_within(network, from, to, seconds)
}

pub proof fn join(network: Network, from: Place, via: Place, to: Place, first: Int, second: Int) {
  require is_within(network, from, via, first), is_within(network, via, to, second)
  claim is_within(network, from, to, first + second)

  prove every one: Way {
    if is_trip(network, one.links, from, via, first) {
      is_within(network, from, to, first + second)
    }
  } by {
    prove every other: Way {
      if is_trip(network, other.links, via, to, second) {
        is_within(network, from, to, first + second)
      }
    } by {
      by_way_of(network, Way { links: one.links + other.links }, from, to, first + second)
    }
  }
}

// A trip can be made backward on a network whose links lead the other way.
pub proof fn retrace(network: Network, mirror: Network, from: Place, to: Place, seconds: Int) {
  require are_mirrored(network.links, mirror.links), is_within(network, from, to, seconds)
  claim is_within(mirror, to, from, seconds)

  prove every way: Way {
    if is_trip(network, way.links, from, to, seconds) { is_within(mirror, to, from, seconds) }
  } by {
    retrace_route(network, mirror, way.links, from, to, seconds)
  }
}

proof fn retrace_route(
  network: Network,
  mirror: Network,
  route: [Size],
  from: Place,
  to: Place,
  seconds: Int,
) {
  require are_mirrored(network.links, mirror.links), is_trip(network, route, from, to, seconds)
  claim is_within(mirror, to, from, seconds)

  stay_put(mirror, to)  // This covers a route with no links.
  if route.last() is some(id) {
    link = network.links[id]
    retrace_route(network, mirror, route[..route.size - 1], from, link.from, seconds - link.seconds)
    if mirror.links.find_where(
      twin => twin.from == link.to and twin.to == link.from and twin.seconds == link.seconds
    ) is some(at) {
      one_link(mirror, at)
      join(mirror, to, link.from, from, link.seconds, seconds - link.seconds)
    }
  }
}
