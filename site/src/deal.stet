import ./hopes { Hope }
import ./map { Scene, endings, grants }
import ./players { Both, Player }

pub fn grants_both(scene: Scene, hopes: Both<Hope>) -> Bool {
  grants(scene, hopes.first) and grants(scene, hopes.second)
}

// Two hopes, and their agreement: the one ending that grants them both.
pub type Deal { pub readonly hopes: Both<Hope>, pub readonly agreement: Scene }
  claim @hopes.first != @hopes.second
  claim grants(@agreement, @hopes.first) and grants(@agreement, @hopes.second)
  claim every scene: Scene {
    if grants_both(scene, @hopes) { scene == @agreement }
  }

// Two answers to the same question can't both come true, so they make no deal. Any other two do.
pub fn Deal.for_hopes(hopes: Both<Hope>) -> Deal? {
  claim (result is none) == (hopes.first.question == hopes.second.question)
  claim if result is some(deal) { deal.hopes == hopes }

  if hopes.first == hopes.second { return none }
  Deal { hopes, agreement: try endings.first_where(ending => grants_both(ending, hopes)) }
}

// What a player with this hope may guess that their friend holds.
pub fn partners(own: Hope) -> List<Hope> {
  claim result.size == 6
  claim every hope: Hope { result.has(hope) == (hope.question != own.question) }

  Hope.all.filter(hope => hope.question != own.question)
}

pub proof fn the_right_guess_is_always_offered(dealt: Deal) {
  claim partners(dealt.hopes.first).has(dealt.hopes.second)
  claim partners(dealt.hopes.second).has(dealt.hopes.first)
}

// What a player may draw in place of this hope. Any of another question might clash with their
// friend's, and to steer round that would tell them which question their friend has.
pub fn replacements(put_back: Hope) -> List<Hope> {
  claim result.size == 2 and result[0] != result[1]
  claim every hope: Hope {
    result.has(hope) == (hope.question == put_back.question and hope != put_back)
  }

  put_back.question.answers().filter(hope => hope != put_back)
}

// A place among a hope's replacements.
pub type Pick = Int where 0 <= it < 2

pub fn Deal.redrawn(self, player: Player, pick: Pick) -> Deal {
  claim result.hopes.of(player) == replacements(@hopes.of(player))[pick]
  claim result.hopes.of(player.other()) == @hopes.of(player.other())

  var hopes = @hopes
  hopes.of(player) = replacements(@hopes.of(player))[pick]
  Deal.for_hopes(hopes) else panic("the two hopes still answer different questions")
}

// No deal is left out, since knowing which were would stand in for reading your friend.
pub const deck: List<Deal> =
  Hope.all.flat_map(first => Hope.all.filter_map(second => Deal.for_hopes(Both { first, second })))

// So a fair pick from the deck makes every deal as likely as any other.
pub proof fn the_deck_has_every_deal_once(first: Hope, second: Hope) {
  claim deck.count(dealt => dealt.hopes == Both { first, second })
    == (if first.question == second.question { 0 } else { 1 })
}

test "your own hope never tells you which of its three endings is the agreement" {
  hope = Hope.all[each(0..9)]
  player = each(players.Player.first, players.Player.second)
  expect Set.of(
    deck.filter(dealt => dealt.hopes.of(player) == hope).map(dealt => dealt.agreement)
  ).size == 3
}

test "your own hope leaves six that your friend may hold, each as likely as the others" {
  hope = Hope.all[each(0..9)]
  player = each(players.Player.first, players.Player.second)
  friends = deck
    .filter(dealt => dealt.hopes.of(player) == hope)
    .map(dealt => dealt.hopes.of(player.other()))
  expect friends.size == 6 and Set.of(friends).size == 6
}

test "the hope that you put back and the one that you draw still leave six, each as likely" {
  (hope, pick) = (Hope.all[each(0..9)], each(0..2))
  player = each(Player.first, Player.second)
  redrawn = deck
    .filter(dealt => dealt.hopes.of(player) == hope)
    .map(dealt => dealt.redrawn(player, pick).hopes)
  expect Set.of(redrawn.map(hopes => hopes.of(player))).size == 1
  expect redrawn.size == 6 and Set.of(redrawn.map(hopes => hopes.of(player.other()))).size == 6
}

test "every deal is as likely as any other after a player draws another hope" {
  player = each(Player.first, Player.second)
  redrawn = deck.flat_map(dealt => [dealt.redrawn(player, 0), dealt.redrawn(player, 1)])
  for dealt in deck { expect redrawn.count(other => other == dealt) == 2 }
}

expect replacements(:leaves) == [:stays, :returns]
expect deck.size == 54
expect Deal.for_hopes(Both { first: :leaves, second: :kept })?.agreement == 35
expect Deal.for_hopes(Both { first: :leaves, second: :stays }) is none
