// How the players did, once the hopes are turned over.
import ./hopes { Hope }
import ./map { Scene, grants }
import ./players { Both, Player }

// With `lucky`, both hopes came true, but the players didn't both read each other.
pub type Verdict = held_together | lucky | only(Player) | slipped

// Each guess is of the other player's hope, and a missing one is wrong.
pub fn judge(ending: Scene, hopes: Both<Hope>, guesses: Both<Hope?>) -> Verdict {
  spec has_first = grants(ending, hopes.first)
  spec has_second = grants(ending, hopes.second)
  spec are_read = guesses.first == hopes.second and guesses.second == hopes.first
  claim (result == :held_together) == (has_first and has_second and are_read)
  claim (result == :lucky) == (has_first and has_second and not are_read)
  claim (result == :only(:first)) == (has_first and not has_second)
  claim (result == :only(:second)) == (has_second and not has_first)

  has_misread = Player.all.any(player => guesses.of(player) != hopes.of(player.other()))
  match Player.all.filter(player => grants(ending, hopes.of(player))) {
    [] => :slipped
    [player] => :only(player)
    else => if has_misread { :lucky } else { :held_together }
  }
}
