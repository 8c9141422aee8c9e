// Looking back over a finished story, with both hopes on the table.
import ./deal { Deal, grants_both }
import ./map { Scene, endings, exits, is_route, leads_to, opening, route_between }
import ./moves { move_at }
import ./story { Story, Turn, scene_after }

// A turn is open if either option that its player received leads to an ending that grants both
// hopes.
spec fn is_open(turn: Turn, dealt: Deal) -> Bool {
  any ending: Scene {
    grants_both(ending, dealt.hopes)
      and (leads_to(turn.received.left, ending) or leads_to(turn.received.right, ending))
  }
}

const first_events_close_nothing: Bool =
  exits(opening).all(first => endings.all(ending => leads_to(first, ending)))

// Whatever is offered and chosen first, the deal can still be won.
proof fn starts_open(dealt: Deal) {
  claim every first in exits(opening) { leads_to(first, dealt.agreement) }
  claim leads_to(opening, dealt.agreement)

  prove first_events_close_nothing
}

// The last turn when both hopes were still reachable, counting from 1.
pub fn last_open_turn(told: Story, dealt: Deal) -> Int {
  require told.is_over()
  claim never panics except ["deep recursion"]
  claim 1 <= result <= told.turns.size and is_open(told.turns[result - 1], dealt)
  claim every later in result..told.turns.size { not is_open(told.turns[later], dealt) }

  proof starts_open(dealt)
  found = told.turns.find_last_where(turn => {
    leads_to(turn.received.left, dealt.agreement) or leads_to(turn.received.right, dealt.agreement)
  })

  (found else panic("the first turn is always open")) + 1
}

// The story that was nearly told. It has the first `turns_kept` events of the real one, and `route`
// runs from the last of those to the agreement.
pub data Miss { turns_kept: Int, route: List<Scene> }

// This is none if the story ended in the agreement.
pub fn nearest_miss(told: Story, dealt: Deal) -> Miss? {
  require told.is_over()
  claim never panics except ["deep recursion"]
  claim (result is none) == grants_both(told.scene(), dealt.hopes)
  claim if result is some(miss) {
    is_route(miss.route)
      and miss.route.first() == scene_after(told.turns, miss.turns_kept)
      and miss.route.last() == dealt.agreement
  }

  // No way to the agreement leaves the real story any later.
  claim if result is some(miss) {
    every later in miss.turns_kept..told.turns.size {
      not leads_to(told.turns[later].chosen, dealt.agreement)
    }
  }

  claim if result is some(miss) {
    1 <= miss.turns_kept < told.turns.size
      and miss.route.size >= 2
      and miss.was_offered(told) == leads_to(told.turns[miss.turns_kept].refused(), dealt.agreement)
  }

  if told.scene() == dealt.agreement { return none }
  proof starts_open(dealt)
  last_kept = told.turns.find_last_where(turn => leads_to(turn.chosen, dealt.agreement))
  turns_kept = if last_kept is some(index) { index + 1 } else { 0 }
  fork = scene_after(told.turns, turns_kept)

  // An option that a player held and turned down is nearer than one that they never received.
  refused = told.turns[turns_kept].refused()
  if leads_to(refused, dealt.agreement) {
    return Miss { turns_kept, route: [fork] + route_between(refused, dealt.agreement) }
  }

  Miss { turns_kept, route: route_between(fork, dealt.agreement) }
}

// The event that would have kept both hopes alive.
pub fn Miss.turning(self) -> Scene { @route[1] }

// Whether that event was offered and turned down, rather than never offered.
pub fn Miss.was_offered(self, told: Story) -> Bool {
  told.turns[@turns_kept].received.has(@turning())
}

// The number of the move that put the agreement out of reach: the offer that held the turning back,
// or the choice that turned it down.
pub fn Miss.losing_move(self, told: Story) -> Int { 2 * @turns_kept + Int(@was_offered(told)) }

// The review never blames a turn for a loss that wasn't one: however play had gone on from an
// option of a later turn, it couldn't have granted both hopes. This is said of the map's routes
// themselves, and not of `leads_to`, which the code uses.
pub proof fn no_later_turn_could_have_won(told: Story, dealt: Deal, later: Int, route: [Scene]) {
  require told.is_over() and last_open_turn(told, dealt) <= later < told.turns.size
  require is_route(route) and route.size > 0 and told.turns[later].received.has(route[0])
  claim not grants_both(route[route.size - 1], dealt.hopes)

  map.routes_are_found(route, 0)
}

// The move that the review points to was made in the turn that it names: either that turn's choice,
// or its offer.
pub proof fn the_slip_is_in_the_last_open_turn(told: Story, dealt: Deal) {
  require told.is_over()
  claim last_open_turn(told, dealt) == match nearest_miss(told, dealt) {
    some(miss) => if miss.was_offered(told) { miss.turns_kept + 1 } else { miss.turns_kept }
    none => told.turns.size
  }

  miss = nearest_miss(told, dealt) else return
  map.routes_are_found(miss.route, 0)
  fork = scene_after(told.turns, last_open_turn(told, dealt) - 1)
  map.exits_lead_outward(fork)
  prove leads_to(fork, dealt.agreement)
}

// The hunch that the review gives is that of a move which really lost it: one made in the turn that
// it names, by a player who had a way to the agreement in front of them, and picked none.
pub proof fn the_losing_move_gave_up_the_agreement(told: Story, dealt: Deal) {
  require told.is_over()
  claim if nearest_miss(told, dealt) is some(miss) {
    move = move_at(told, miss.losing_move(told))
    move.turn == last_open_turn(told, dealt)
      and (any scene in move.options { leads_to(scene, dealt.agreement) })
      and (every scene in move.picked { not leads_to(scene, dealt.agreement) })
  }

  the_slip_is_in_the_last_open_turn(told, dealt)
}
