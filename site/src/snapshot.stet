// A game as plain data, secrets and all, and the way back to a game.
part of game

// Who was looking is left out, since someone else may be there after a reload.
pub data Snapshot {
  hopes: Both<Hope>,
  put_back: Both<Hope?>,
  has_drawn: Both<Bool>,
  turns: List<(Offer, Scene)>,
  offer: Offer?,
  hunches: Both<Hope?>,
  past_hunches: List<Hope?>,
  guesses: Both<Hope?>,
  is_turned_over: Bool,
}

pub fn Game.snapshot(self) -> Snapshot {
  Snapshot {
    hopes: @dealt.hopes,
    put_back: @put_back,
    has_drawn: @has_drawn,
    turns: @story.turns.map(turn => (turn.received, turn.chosen)),
    offer: @story.offer,
    hunches: @hunches,
    past_hunches: @past_hunches,
    guesses: @guesses,
    is_turned_over: @is_turned_over,
  }
}

spec fn Snapshot.scene_after(self, played: Int) -> Scene {
  if played == 0 { map.opening } else { @turns[played - 1].1 }
}

spec fn Snapshot.is_legal(self) -> Bool {
  @hopes.first.question != @hopes.second.question
    and (every player: Player { @put_back.of(player) != @hopes.of(player) })
    and ((@has_drawn.first and @has_drawn.second) or (@turns.is_empty() and @offer is none))
    and (every i, turn in @turns { turn.0.follows(@scene_after(i)) and turn.0.has(turn.1) })
    and (if @offer is some(offer) { offer.follows(@scene_after(@turns.size)) })
    and @past_hunches.size == 2 * @turns.size + (if @offer is none { 0 } else { 1 })
}

// The moves are played again, so a snapshot that breaks a rule gives no game.
pub fn Snapshot.replay(self) -> Game? {
  claim if result is some(game) { game.private_hope() is none }
  claim (result is not none) == @is_legal()
  claim if result is some(game) {
    game.dealt.hopes == @hopes
      and game.put_back == @put_back
      and game.has_drawn == @has_drawn
      and game.story.turns.size == @turns.size
      and (every i, turn in game.story.turns { (turn.received, turn.chosen) == @turns[i] })
      and game.story.offer == @offer
      and game.hunches == @hunches
      and game.past_hunches == @past_hunches
      and game.is_turned_over == (game.story.is_over() and @is_turned_over)
      and (if game.story.is_over() { game.guesses == @guesses })
  }

  if Player.all.any(player => @put_back.of(player) == @hopes.of(player)) { return none }
  dealt = try Deal.for_hopes(@hopes)
  var game = Game { dealt, put_back: @put_back, has_drawn: @has_drawn }
  for played, (received, chosen) in @turns {
    invariant game.looking is none and not game.is_turned_over and game.story.offer is none
    invariant game.story.turns.size == played
    invariant every i, turn in game.story.turns { (turn.received, turn.chosen) == @turns[i] }

    if not game.pass(received) or not game.choose(chosen) { return none }
  }

  if @offer is some(offer) and not game.pass(offer) { return none }
  if @past_hunches.size != game.story.move_count() { return none }
  game.hunches = @hunches
  game.past_hunches = @past_hunches

  // The hopes stay turned over even if a guess is missing, though `turn_over` would refuse that.
  if game.story.is_over() {
    game.guesses = @guesses
    game.is_turned_over = @is_turned_over
  }

  game
}

// Every game comes back just as it was, but with nobody looking. Each player has the same hope and
// has put back the same one, and the turns, the holder, the offer, the hunches and the guesses are
// the same.
pub proof fn a_snapshot_replays_the_same(game: Game) {
  claim game.snapshot().replay() == Game { ..game, looking: none }

  // Who played each turn isn't kept, since it follows from the turn's number.
  replayed = game.snapshot().replay() else return
  story.play_is_fair_and_never_stuck(game.story)
  story.play_is_fair_and_never_stuck(replayed.story)
  prove every i, turn in game.story.turns { replayed.story.turns[i] == turn }
  prove replayed.story.turns == game.story.turns
}
