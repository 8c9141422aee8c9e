import ./deal { deck }
import ./players { Both }
import ./story { Offer }

// Each step is the event that's chosen and the one that's turned down.
fn tell(steps: [(Scene, Scene)]) -> Story {
  var told = Story()
  for (chosen, refused) in steps {
    expect told.pass(Offer { left: chosen, right: refused }) and told.choose(chosen)
  }

  told
}

// Their agreement is ending 35.
fn leaves_and_kept() -> Deal {
  Deal.for_hopes(Both { first: :leaves, second: :kept }) else panic("these make a deal")
}

test "nothing is missed by a story that ends in the agreement" {
  told = tell([(1, 2), (5, 6), (11, 12), (17, 18), (26, 27), (35, 36)])
  expect last_open_turn(told, leaves_and_kept()) == 6
  expect nearest_miss(told, leaves_and_kept()) is none
}

test "the agreement can be turned down on the very last turn" {
  told = tell([(1, 2), (5, 6), (11, 12), (17, 18), (26, 27), (36, 35)])
  expect last_open_turn(told, leaves_and_kept()) == 6
  expect nearest_miss(told, leaves_and_kept()) == Miss { turns_kept: 5, route: [26, 35] }
}

test "an agreement that's never offered was lost a turn sooner than one that's turned down" {
  refused = tell([(1, 2), (6, 5), (14, 13), (21, 22), (30, 31), (39, 40)])
  withheld = tell([(1, 2), (9, 5), (14, 15), (21, 22), (30, 31), (39, 40)])
  dealt = Deal.for_hopes(Both { first: :leaves, second: :sold }) else panic("these make a deal")
  expect last_open_turn(refused, dealt) == 3 and last_open_turn(withheld, dealt) == 2
  expect nearest_miss(refused, dealt) is some(miss) and miss.was_offered(refused)
  expect nearest_miss(withheld, dealt) is some(miss) and not miss.was_offered(withheld)
}

// Every way through the map, which the model below searches in place of using `leads_to`.
fn every_route() -> List<List<Scene>> {
  var routes: List<List<Scene>> = [[opening]]
  for _ in 0..6 {
    routes = routes.flat_map(route => exits(route[route.size - 1]).map(next => route + [next]))
  }

  routes
}

const all_routes = every_route()

test "the review matches a search of every route" (deal_number: u8, picks: [(u8, u8); 6]) {
  dealt = deck[deal_number % 54]
  var told = Story()
  for (chosen_pick, refused_pick) in picks {
    var ways = exits(told.scene())
    chosen = ways.remove(Int(chosen_pick) % ways.size)
    refused = ways[Int(refused_pick) % ways.size]
    expect told.pass(Offer { left: min(chosen, refused), right: max(chosen, refused) })
    expect told.choose(chosen)
  }

  path = told.path()
  var last_open = 0, most_kept = 0
  for route in all_routes {
    if not grants_both(route[6], dealt.hopes) { continue }
    for turn in 1..=6 {
      if route[..turn] == path[..turn] and told.turns[turn - 1].received.has(route[turn]) {
        last_open = max(last_open, turn)
        if route[turn] == path[turn] { most_kept = max(most_kept, turn) }
      }
    }
  }

  expect last_open_turn(told, dealt) == last_open
  expect (nearest_miss(told, dealt)?.turns_kept else 6) == most_kept
}
