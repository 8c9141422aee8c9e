// A story as its moves, which are numbered from 0 in the order that they were made: the opening
// offer, and then each turn's choice and offer.
import ./map { Scene, exits }
import ./players { Player }
import ./story { Story, scene_after }

// `options` were in front of the player, who picked one or two.
pub data Move {
  player: Player,
  turn: Int,
  is_offer: Bool,
  options: List<Scene>,
  picked: List<Scene>,
}

// The turn that a move belongs to, whether or not it's been made. The opening offer has turn 0.
pub fn turn_of(number: Int) -> Int { (number + 1) / 2 }

pub fn move_at(told: Story, number: Int) -> Move {
  require 0 <= number < told.move_count()

  played = number / 2
  offer = told.turns.get(played)?.received else told.offer else panic("this move has been made")
  pair = [offer.left, offer.right]
  turn = turn_of(number)
  player: Player = if turn % 2 == 1 { :first } else { :second }
  if number % 2 == 0 {
    Move {
      player,
      turn,
      is_offer: true,
      options: exits(scene_after(told.turns, played)),
      picked: pair,
    }
  } else {
    Move { player, turn, is_offer: false, options: pair, picked: [told.turns[played].chosen] }
  }
}
