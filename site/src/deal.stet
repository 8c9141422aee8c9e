import ./hopes { Hope }
import ./map { Scene, endings, grants }
import ./players { Both }

pub fn grants_both(scene: Scene, hopes: Both<Hope>) -> Bool {
  grants(scene, hopes.first) and grants(scene, hopes.second)
}

// Two hopes, and their agreement: the one ending that grants them both.
pub type Deal { pub readonly hopes: Both<Hope>, pub readonly agreement: Scene }
  claim @hopes.first != @hopes.second
  claim grants(@agreement, @hopes.first) and grants(@agreement, @hopes.second)
  claim every scene: Scene {
    if grants_both(scene, @hopes) { scene == @agreement }
  }

// Two answers to the same question can't both come true, so they make no deal. Any other two do.
pub fn Deal.for_hopes(hopes: Both<Hope>) -> Deal? {
  claim (result is none) == (hopes.first.question == hopes.second.question)
  claim if result is some(deal) { deal.hopes == hopes }

  if hopes.first == hopes.second { return none }
  Deal { hopes, agreement: try endings.first_where(ending => grants_both(ending, hopes)) }
}

pub fn all_deals() -> List<Deal> {
  Hope.all.flat_map(first => Hope.all.filter_map(second => Deal.for_hopes(Both { first, second })))
}

// If one event just before the end leans toward both hopes, two players who ignore each other will
// usually meet there anyway. Those deals are left out of the deck.
pub fn deck() -> List<Deal> {
  last_leanings = map.scenes_in(map.turn_count - 1).map(map.leanings)
  all_deals().filter(dealt => {
    not last_leanings.any(both => both.has(dealt.hopes.first) and both.has(dealt.hopes.second))
  })
}

test "your own hope never tells you which of its three endings is the agreement" {
  hope = Hope.all[each(0..9)]
  player = each(players.Player.first, players.Player.second)
  expect Set.of(
    deck().filter(dealt => dealt.hopes.of(player) == hope).map(dealt => dealt.agreement)
  ).size == 3
}

test "your own hope leaves four that your friend may hold, each as likely as the others" {
  hope = Hope.all[each(0..9)]
  player = each(players.Player.first, players.Player.second)
  friends = deck()
    .filter(dealt => dealt.hopes.of(player) == hope)
    .map(dealt => dealt.hopes.of(player.other()))
  expect friends.size == 4 and Set.of(friends).size == 4
}

expect all_deals().size == 54 and deck().size == 36
expect Deal.for_hopes(Both { first: :leaves, second: :kept })?.agreement == 35
expect Deal.for_hopes(Both { first: :leaves, second: :stays }) is none
