import random
import ./fixtures { airport_of, crowded_schedule, random_window }
import ./node { room_at_terminals }
import ./offer { Offer, Window }

test "the graph has just the legs that its nodes allow" (seed: Int) {
  var rng = random.new(seed), offers = Map<Name, Offer>()
  airport = crowded_schedule(edit rng).to_airport()
  for name in airport.slots.keys() {
    refused = Set.of(airport.slots.keys().filter(_ => rng.below(5) == 0))
    offers[name] = Offer { window: random_window(edit rng), refused }
  }

  room = room_at_terminals(airport)
  var nodes = List<Node?>()
  for name, offer in offers {
    nodes.push(
      if airport.slots[name].kind is :arrival { Node(airport, room, name, offer) } else { none }
    )
  }

  graph = Graph(nodes)
  for from, one in nodes {
    for to, other in nodes {
      is_leg = one is some(giver) and other is some(next) and giver.can_move_to(next)
      expect graph.targets[from].has(to) == is_leg and graph.sources[to].has(from) == is_leg
    }
  }
}

test "a route passes through the oldest single offers that it may" {
  airport = airport_of(["a AF T0 8", "b BA T0 9", "c KL T0 10", "d LH T0 11"])
  (room, offer) = (room_at_terminals(airport), Offer { window: Window { first: 0, last: 23 } })
  var nodes = List<Node?>()
  for name, _ in airport.slots { nodes.push(Node(airport, room, name, offer)) }

  (graph, all, newer) = (Graph(nodes), BitSet.of([1, 2, 3]), BitSet.of([2, 3]))
  var dead_ends = BitSet.new()
  expect graph.route(0, 1, 0, all, all, edit dead_ends) == Route { first: 1, last: 0 }
  expect graph.route(0, 1, 0, all, newer, edit dead_ends) is none
  expect graph.route(0, 1, 1, all, all, edit dead_ends) == Route { first: 2, last: 2 }
  expect graph.route(0, 0, 2, all, newer, edit dead_ends) == Route { first: 2, last: 1 }
  expect graph.route(0, 0, 2, newer, all, edit dead_ends) == Route { first: 2, last: 3 }
  expect graph.route(0, 0, 2, BitSet.of([3]), all, edit dead_ends) is none
}
