// A network of streets or sidewalks, and the quickest ways through it.
import graph
import ./clock { Seconds }

// A place's number. The driving and walking networks number their places alike.
pub type Place = Size

// A link leads one way, so a two-way street has two of them.
pub data Link { from: Place, to: Place, seconds: Seconds }

// The links to follow, in order, by their positions in the network's list.
pub type Route = List<Size>

pub type Network { pub readonly links: List<Link>, index: graph.Network, costs: List<u32> }

// The travel time to a place that can't be reached within a day. No plan has room for it, and it's
// small enough to add to other times.
pub const out_of_reach = clock.day_seconds + 1

pub type TravelTime = u32 where it <= out_of_reach

pub fn Network.new(place_count: Size, take links: List<Link>) -> Network {
  claim result.links == old links

  index = graph.Network.from_edges(place_count, links.map(link => (Int(link.from), Int(link.to))))
    else panic("links are between numbered places")
  costs = links.map(link => u32(link.seconds))
  Network { links, index, costs }
}

// Whether each of the links has a twin among the others, which leads back and takes as long.
pub spec fn are_mirrored(links: [Link], others: [Link]) -> Bool {
  every link in links {
    any twin in others {
      twin.from == link.to and twin.to == link.from and twin.seconds == link.seconds
    }
  }
}

// The same network, with each link turned round.
pub fn Network.reversed(self) -> Network {
  claim are_mirrored(@links, result.links) and are_mirrored(result.links, @links)

  Network.new(@place_count(), @links.map(link => Link { ..link, from: link.to, to: link.from }))
}

pub fn Network.place_count(self) -> Size { @index.graph.node_count }

// The positions of the links that leave a place.
pub fn Network.links_from(self, place: Place) -> [u32] { @index.out_edges(place) }

fn travel_times(paths: graph.ShortestPaths, places: [Place]) -> List<TravelTime> {
  places.map(place => {
    if paths.cost(place) is some(cost) and cost < out_of_reach { u32(cost) } else { out_of_reach }
  })
}

// The quickest time from one place to each of the others.
pub fn Network.times_from(self, from: Place, places: [Place]) -> List<TravelTime> {
  // allow(slow-guard): its loop is over the one start.
  travel_times(@index.shortest_paths([from], @costs), places)
}

// The quickest time to one place from each of the others.
pub fn Network.times_to(self, to: Place, places: [Place]) -> List<TravelTime> {
  // allow(slow-guard): its loop is over the one start.
  travel_times(@index.reversed().shortest_paths([to], @costs), places)
}

pub fn Network.quickest_route(self, from: Place, to: Place) -> Route? {
  path = try @index.shortest_path(from, to, @costs)
  path.edges.map(edge => Size(edge))
}

pub fn Network.seconds(self, route: [Size]) -> Int { route.sum(at => Int(@links[at].seconds)) }
