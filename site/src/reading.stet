// How the players read each other, move by move, once everything is on the table.
import ./hopes { Hope }
import ./map { leanings }
import ./moves { Move, move_at }
import ./players { Both, Player }
import ./story { Story }

// What a move showed of its player's own hope.
pub type Showing = showed | passed_over | no_way

pub fn showing(move: Move, own: Hope) -> Showing {
  spec could_show = (any scene in move.options { leanings(scene).has(own) })
    and (any scene in move.options { not leanings(scene).has(own) })
  claim (result == :no_way) == not could_show
  claim (result == :showed)
    == (could_show and any scene in move.picked { leanings(scene).has(own) })

  leaning = move.options.count(scene => leanings(scene).has(own))
  if leaning == 0 or leaning == move.options.size { return :no_way }
  if move.picked.any(scene => leanings(scene).has(own)) { :showed } else { :passed_over }
}

pub data Bead { key number: Int, move: Move, hunch: Hope?, is_right: Bool, showing: Showing }

// `hunches` has the one that was held at each move.
pub fn beads(told: Story, hunches: [Hope?], hopes: Both<Hope>) -> List<Bead> {
  require hunches.size == told.move_count()
  claim result.size == hunches.size
  claim every number, bead in result {
    bead.number == number
      and bead.move == move_at(told, number)
      and bead.hunch == hunches[number]
      and bead.is_right == (hunches[number] == hopes.of(bead.move.player.other()))
      and bead.showing == showing(bead.move, hopes.of(bead.move.player))
  }

  List.filled_by(hunches.size, number => {
    (move, hunch) = (move_at(told, number), hunches[number])
    is_right = hunch == hopes.of(move.player.other())
    Bead { number, move, hunch, is_right, showing: showing(move, hopes.of(move.player)) }
  })
}

pub fn string_of(all: [Bead], player: Player) -> List<Bead> {
  all.filter(bead => bead.move.player == player)
}

// What a string's sentence says.
pub type Reading = read_from(turn: Int) | read_at_the_end | let_go | never_read

spec fn begins_the_last_run(string: [Bead], start: Int) -> Bool {
  (every i in start..string.size { string[i].is_right })
    and (start == 0 or not string[start - 1].is_right)
}

pub fn sum_up(string: [Bead], is_guess_right: Bool) -> Reading {
  spec ends_right = string.size > 0 and string[string.size - 1].is_right
  claim match result {
    :read_from(turn) => is_guess_right and ends_right and every start, bead in string {
      if begins_the_last_run(string, start) { bead.move.turn == turn }
    }
    :read_at_the_end => is_guess_right and not ends_right
    :let_go => not is_guess_right and any bead in string { bead.is_right }
    :never_read => not is_guess_right and every bead in string { not bead.is_right }
  }

  if not is_guess_right {
    return if string.any(bead => bead.is_right) { :let_go } else { :never_read }
  }

  start = if string.find_last_where(bead => not bead.is_right) is some(i) { i + 1 } else { 0 }
  if string.get(start) is some(bead) { :read_from(bead.move.turn) } else { :read_at_the_end }
}

// How many moves the friend had made before a move, and how many of those showed their hope.
pub data Evidence { shown: Int, moves: Int }

pub fn evidence_before(all: [Bead], number: Int) -> Evidence {
  require 0 <= number < all.size
  spec friend = all[number].move.player.other()
  claim result.moves == all[..number].count(bead => bead.move.player == friend)
  claim result.shown
    == all[..number].count(bead => bead.move.player == friend and bead.showing == :showed)

  earlier = string_of(all[..number], all[number].move.player.other())
  Evidence { shown: earlier.count(bead => bead.showing == :showed), moves: earlier.size }
}
