// The proof that a game gives no hope, guess or hunch away, even by a refusal or by how it moves
// on.
part of game

// Whether two games are the same but for the hopes that are held, and any that were put back.
fn differ_only_in_deals(game: Game, twin: Game) -> Bool {
  twin == Game { ..game, dealt: twin.dealt, put_back: twin.put_back }
}

// Whether this player holds the same hope in both games, and has put back the same one or none.
fn drew_alike(game: Game, twin: Game, player: Player) -> Bool {
  twin.dealt.hopes.of(player) == game.dealt.hopes.of(player)
    and twin.put_back.of(player) == game.put_back.of(player)
}

// Performs the same action in two games that differ only in their deals. They still differ only in
// their deals afterward, so this holds for any run of actions. Nothing has to call it.
pub fn hides_the_deal(take game: Game, take twin: Game, player: Player, action: Action) -> Bool {
  claim result

  if not differ_only_in_deals(game, twin) { return true }
  had_drawn_alike = drew_alike(game, twin, player)
  if game.perform(action) != twin.perform(action) { return false }
  if not differ_only_in_deals(game, twin) or twin.stage() != game.stage() { return false }
  if twin.yet_to_guess() != game.yet_to_guess() { return false }
  if twin.private_guess() != game.private_guess() { return false }
  if twin.revealed_guesses() != game.revealed_guesses() { return false }
  if twin.private_hunch() != game.private_hunch() { return false }
  if twin.revealed_hunches() != game.revealed_hunches() { return false }

  // What a player draws next doesn't depend on their friend's hope.
  if had_drawn_alike and not drew_alike(game, twin, player) { return false }

  // The only things that may tell them apart are your own hope, the one that you put back until the
  // story begins, and the reveal after turn six.
  may_see_other_hope =
    game.looking is some(own) and game.dealt.hopes.of(own) != twin.dealt.hopes.of(own)
  may_see_other_put_back = game.stage() == :drawing
    and game.looking is some(own)
    and game.put_back.of(own) != twin.put_back.of(own)
  is_revealed = game.story.turns.size == 6 and game.is_turned_over
  (may_see_other_hope or twin.private_hope() == game.private_hope())
    and (may_see_other_put_back or twin.private_put_back() == game.private_put_back())
    and (is_revealed or twin.revealed_deal() == game.revealed_deal())
}

// A game in which a player draws another hope, and one in which they don't, are two such games, and
// their friend drew alike in both.
pub fn hides_drawing_another(take game: Game, friend: Player, pick: Pick) -> Bool {
  claim result

  kept = copy game
  game.draw_another(pick)
  differ_only_in_deals(game, kept) and (game.looking == friend or drew_alike(game, kept, friend))
}

// The same game, but if this player has guessed, their guess is `hope`.
fn Game.had_guessed(self, player: Player, hope: Hope) -> Game {
  var guesses = @guesses
  if guesses.of(player) is not none { guesses.of(player) = hope }
  Game { ..self, guesses }
}

// Likewise for two games that differ only in what one player guesses, whenever they do.
pub fn hides_a_guess(take game: Game, player: Player, other_guess: Hope, action: Action) -> Bool {
  claim result

  var twin = game.had_guessed(player, other_guess)
  twins_action: Action = if action is :guess(_) and game.looking == player {
    :guess(other_guess)
  } else {
    action
  }

  if game.perform(action) != twin.perform(twins_action) { return false }
  if twin != game.had_guessed(player, other_guess) or twin.stage() != game.stage() { return false }
  if twin.yet_to_guess() != game.yet_to_guess() { return false }
  if twin.private_hope() != game.private_hope() { return false }
  if twin.private_put_back() != game.private_put_back() { return false }
  if twin.revealed_deal() != game.revealed_deal() { return false }
  if twin.private_hunch() != game.private_hunch() { return false }
  if twin.revealed_hunches() != game.revealed_hunches() { return false }

  // The only things that may tell them apart are that player's own card, and the reveal.
  (game.looking == player or twin.private_guess() == game.private_guess())
    and (game.is_turned_over or twin.revealed_guesses() == game.revealed_guesses())
}

// Whether two games are the same but for this player's hunch, and the hunches at past moves.
fn differ_only_in_hunches(game: Game, twin: Game, player: Player) -> Bool {
  twin.story == game.story
    and twin == Game { ..game, hunches: twin.hunches, past_hunches: twin.past_hunches }
    and twin.hunches.of(player.other()) == game.hunches.of(player.other())
}

// Likewise for two games in which one player has had other hunches, or none. Whenever that player
// sets a hunch in one game, they set `other_hunch` in the other, which may leave it as it was.
pub fn hides_the_hunches(
  take game: Game,
  take twin: Game,
  player: Player,
  other_hunch: Hope?,
  action: Action,
) -> Bool {
  claim result

  if not differ_only_in_hunches(game, twin, player) { return true }
  twins_action: Action = if action is :set_hunch(_) and game.looking == player {
    :set_hunch(other_hunch)
  } else {
    action
  }

  if game.perform(action) != twin.perform(twins_action) { return false }
  if not differ_only_in_hunches(game, twin, player) or twin.stage() != game.stage() { return false }
  if twin.yet_to_guess() != game.yet_to_guess() { return false }
  if twin.private_hope() != game.private_hope() { return false }
  if twin.private_put_back() != game.private_put_back() { return false }
  if twin.private_guess() != game.private_guess() { return false }

  // The verdict is worked out from these and the story, so no hunch can change it.
  if twin.revealed_deal() != game.revealed_deal() { return false }
  if twin.revealed_guesses() != game.revealed_guesses() { return false }

  // The only things that may tell them apart are that player's own cards, and the reveal.
  (game.looking == player or twin.private_hunch() == game.private_hunch())
    and (game.is_turned_over or twin.revealed_hunches() == game.revealed_hunches())
}
