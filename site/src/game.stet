// A story and its secret hopes. The deal is private to this file, and a view can only get at a hope
// through `private_hope` or `revealed_deal`. The only other way out is the saved form, at the end.
import json { Json }
import ./deal { Deal }
import ./hopes { Hope }
import ./map { Scene }
import ./players { Both, Player }
import ./story { Offer, Story }

pub type Stage = drawing | telling | guessing | revealed

pub type Game {
  dealt: Deal,
  pub readonly story: Story = Story(),
  pub readonly has_drawn: Both<Bool> = Both { first: false, second: false },
  // The player who has the screen to themselves, while the other looks away.
  pub readonly looking: Player? = none,
  // What each player took the other's hope to be. This is none until the hopes are revealed.
  pub readonly guesses: Both<Hope?>? = none,
}
  claim if @guesses is not none { @story.is_over() }

pub fn Game.new(dealt: Deal) -> Game {
  claim result.looking is none and result.revealed_deal() is none

  Game { dealt }
}

pub fn Game.stage(self) -> Stage {
  if @guesses is not none { return :revealed }
  if @story.is_over() { return :guessing }
  if @has_drawn.first and @has_drawn.second { :telling } else { :drawing }
}

// The hope of the player who's looking.
pub fn Game.private_hope(self) -> Hope? {
  claim result == match @looking {
    some(:first) => some(@dealt.hopes.first)
    some(:second) => some(@dealt.hopes.second)
    none => none
  }

  @dealt.hopes.of(try @looking)
}

pub fn Game.revealed_deal(self) -> Deal? {
  claim if result is not none { map.is_ending(@story.scene()) }
  claim if @stage() == :revealed { result == @dealt }

  if @guesses is none { none } else { @dealt }
}

// Only one player can look at a time.
pub fn Game.look(edit self, player: Player) {
  claim @looking == (old @looking else player) and @dealt == old @dealt

  if @looking is not none { return }
  @looking = player
}

pub fn Game.hide(edit self) {
  claim @looking is none and @dealt == old @dealt

  if @looking.take() is some(player) { @has_drawn.of(player) = true }
}

fn Game.can_move(self) -> Bool { @stage() == :telling and @looking is none }

pub fn Game.choose(edit self, scene: Scene) -> Bool {
  claim if result { @private_hope() is none }
  claim @dealt == old @dealt and @looking == old @looking

  @can_move() and @story.choose(scene)
}

// The string is never handed over while a hope is showing.
pub fn Game.pass(edit self, offer: Offer) -> Bool {
  claim if result { @private_hope() is none }
  claim @dealt == old @dealt and @looking == old @looking

  @can_move() and @story.pass(offer)
}

pub fn Game.turn_over(edit self, guesses: Both<Hope?>) {
  claim @dealt == old @dealt and @story == old @story
  claim (@revealed_deal() is not none) == @story.is_over()

  if @stage() == :guessing { @guesses = guesses }
}

// A game is saved as its moves, and loaded by playing them again, so a saved game that breaks a
// rule is refused. Who was looking isn't saved, since someone else may be there after a reload.
pub data SavedGame {
  hopes: Both<Hope>,
  has_drawn: Both<Bool>,
  turns: List<(Offer, Scene)>,
  offer: Offer?,
  guesses: Both<Hope?>?,
}

SavedGame is Json

pub fn Game.saved(self) -> SavedGame {
  SavedGame {
    hopes: @dealt.hopes,
    has_drawn: @has_drawn,
    turns: @story.turns.map(turn => (turn.received, turn.chosen)),
    offer: @story.offer,
    guesses: @guesses,
  }
}

pub fn SavedGame.load(self) -> Game? {
  claim if result is some(loaded) { loaded.private_hope() is none }

  var loaded = Game { dealt: try Deal.for_hopes(@hopes), has_drawn: @has_drawn }
  for (received, chosen) in @turns {
    if not loaded.pass(received) or not loaded.choose(chosen) { return none }
  }

  if @offer is some(offer) and not loaded.pass(offer) { return none }
  if @guesses is some(guesses) { loaded.turn_over(guesses) }
  loaded
}
