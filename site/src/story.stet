// The turns that have been played, which both players may see. A Story knows nothing of their
// hopes, so nothing that's drawn from it can give one away.
import json { Json }
import ./map { Scene, exits, opening, ring, turn_count }
import ./players { Player }

// The two options that one player hands to the other.
pub data Offer { left: Scene, right: Scene }
Offer is Json

pub fn Offer.has(self, scene: Scene) -> Bool { scene == @left or scene == @right }

pub fn Offer.follows(self, scene: Scene) -> Bool {
  claim result == (@left != @right and every option in [@left, @right] { exits(scene).has(option) })

  @left != @right and exits(scene).has(@left) and exits(scene).has(@right)
}

pub data Turn { player: Player, received: Offer, chosen: Scene }

pub fn Turn.refused(self) -> Scene {
  claim @received.has(result) and (result != @chosen or @received.left == @received.right)

  if @chosen == @received.left { @received.right } else { @received.left }
}

// The holder has an `offer` until they choose from it. They then make the next one, which passes
// the string. The second player begins by making an offer, so that the first turn is like any
// other.
pub type Story {
  pub readonly turns: List<Turn>,
  pub readonly holder: Player,
  pub readonly offer: Offer?,
}
  // The first player has the first turn, and nobody has two in a row.
  claim every i, turn in @turns { turn.player == player_after(@turns, i) }
  claim (@holder == player_after(@turns, @turns.size)) == (@offer is not none)
  // Every event was one of two that were offered, and both follow on the map from the event before.
  claim every i, turn in @turns {
    turn.received.has(turn.chosen) and turn.received.follows(scene_after(@turns, i))
  }
  claim if @offer is some(offer) { offer.follows(scene_after(@turns, @turns.size)) }
  claim every i, turn in @turns { ring(turn.chosen) == i + 1 }

spec fn player_after(turns: [Turn], played: Int) -> Player {
  if played == 0 or turns[played - 1].player == :second { :first } else { :second }
}

pub fn scene_after(turns: [Turn], played: Int) -> Scene {
  if played == 0 { opening } else { turns[played - 1].chosen }
}

pub fn Story.new() -> Story { Story { turns: [], holder: :second, offer: none } }

pub fn Story.scene(self) -> Scene { scene_after(@turns, @turns.size) }

pub fn Story.is_over(self) -> Bool { @turns.size == turn_count }

// Whether the holder's next move is a choice, and not an offer.
pub fn Story.is_choosing(self) -> Bool { @offer is not none }

// A move is a choice or an offer.
pub fn Story.move_count(self) -> Int {
  2 * @turns.size + (if @offer is none { 0 } else { 1 })
}

// What the holder has in front of them, to choose from or to offer.
pub fn Story.options(self) -> List<Scene> {
  claim every scene: Scene {
    result.has(scene) == (exits(@scene()).has(scene) and (@offer?.has(scene) else true))
  }

  if @offer is some(offer) { [offer.left, offer.right] } else { exits(@scene()) }
}

// The opening, and then each event that has happened.
pub fn Story.path(self) -> List<Scene> {
  List.filled_by(@turns.size + 1, played => scene_after(@turns, played))
}

// The events that were left out of the offer for the turn at this index.
pub fn Story.withheld_from(self, index: Int) -> List<Scene> {
  exits(scene_after(@turns, index)).filter(scene => not @turns[index].received.has(scene))
}

// The first half of a turn. Returns false, and changes nothing, if the scene wasn't offered.
pub fn Story.choose(edit self, scene: Scene) -> Bool {
  claim result == (old @offer is some(offer) and offer.has(scene))
  claim if result { @scene() == scene } else { identical(self, old self) }
  claim @holder == old @holder and @turns[..old @turns.size] == old @turns

  received = @offer else return false
  if not received.has(scene) { return false }
  @turns.push(Turn { player: @holder, received, chosen: scene })
  @offer = none
  true
}

// The second half. Returns false, and changes nothing, unless these are two ways on from here.
pub fn Story.pass(edit self, offer: Offer) -> Bool {
  claim result == (old @offer is none and offer.follows(old @scene()))
  claim if result { @offer == offer and @holder != old @holder } else { identical(self, old self) }
  claim @turns == old @turns

  if @offer is not none or not offer.follows(@scene()) { return false }
  @offer = offer
  @holder = @holder.other()
  true
}

// Whatever moves are tried, nobody plays out of turn or gets more turns than the other, and the
// holder always has a move until the sixth turn ends the story.
pub proof fn play_is_fair_and_never_stuck(told: Story) {
  claim every i, turn in told.turns { (turn.player == :first) == (i % 2 == 0) }
  claim told.turns.size <= 6 and told.is_over() == (told.turns.size == 6)
  claim told.is_over() == map.is_ending(told.scene())
  claim if told.is_over() {
    told.options().is_empty()
  } else {
    told.options() is [left, right, ..] and Offer { left, right }.follows(told.scene())
  }
}
