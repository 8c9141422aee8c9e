import ./deal { deck }
import ./map { Scene }
import ./story { Offer }

// What's noted of a move as it's made, by counting as the rules are worded.
data Note { turn: Int, hunch: Hope?, is_right: Bool, showing: Showing }

fn model_showing(picked: [Scene], left: [Scene], own: Hope) -> Showing {
  leans = (picked + left).map(scene => leanings(scene).has(own))
  if not leans.has(true) or not leans.has(false) { return :no_way }
  if leans[..picked.size].has(true) { :showed } else { :passed_over }
}

fn model_reading(notes: [Note], is_guess_right: Bool) -> Reading {
  var run_began: Int? = none, had_it = false
  for note in notes {
    run_began = if note.is_right { run_began else note.turn } else { none }
    had_it = had_it or note.is_right
  }

  match (is_guess_right, run_began) {
    (true, some(turn)) => :read_from(turn)
    (true, none) => :read_at_the_end
    (false, _) => if had_it { :let_go } else { :never_read }
  }
}

test "the strings match notes that are taken as the story is played" (
  deal_number: u8,
  plays: [(u8, u8, Hope?, Bool); 12],
) {
  hopes = deck[deal_number % 54].hopes
  var told = Story(), turn = 0, hunches = List<Hope?>()
  var notes = Both { first: List<Note>(), second: List<Note>() }
  for (one, other, drawn_hunch, knows) in plays {
    player = told.holder
    friends = hopes.of(player.other())
    hunch = if knows { some(friends) } else { drawn_hunch }
    var left = told.options()
    var picked: List<Scene> = [left.remove(Int(one) % left.size)]
    if told.choose(picked[0]) {
      turn += 1
    } else {
      picked.push(left.remove(Int(other) % left.size))
      expect told.pass(Offer { left: picked[0], right: picked[1] })
    }

    hunches.push(hunch)
    shown = model_showing(picked, left, hopes.of(player))
    notes.of(player).push(Note { turn, hunch, is_right: hunch == friends, showing: shown })
  }

  for player in Player.all {
    string = string_of(beads(told, hunches, hopes), player)
    expect string.size == 6
    expect notes.of(player) == string.map(bead => Note {
      turn: bead.move.turn,
      hunch: bead.hunch,
      is_right: bead.is_right,
      showing: bead.showing,
    })

    for is_guess_right in [false, true] {
      expect sum_up(string, is_guess_right) == model_reading(notes.of(player), is_guess_right)
    }
  }
}
