import ./saved_form { Saved, SavedGame }
import ./verdict { judge }

fn new_game() -> Game {
  Game(Deal.for_hopes(Both { first: :leaves, second: :kept }) else panic("these make a deal"))
}

fn drawn_game() -> Game {
  var game = new_game()
  for player in Player.all {
    game.look(player)
    game.hide()
  }

  game
}

// What a reload would make of a game that's saved like this.
fn reloaded(saved: SavedGame) -> Game? {
  (try saved_form.from_text(saved_form.to_text(Saved { playing: saved }))).load().playing
}

fn Game.saved(self) -> SavedGame { SavedGame.of(@snapshot()) }

fn Game.guess_in_private(edit self, player: Player, hope: Hope) {
  @look(player)
  @guess(hope)
  @hide()
}

test "the story waits until both have drawn, and each sees only their own hope" {
  var game = new_game()
  game.look(:second)
  game.look(:first)
  expect game.private_hope() == :kept
  game.hide()
  expect game.private_hope() is none and not game.pass(Offer { left: 1, right: 2 })
  game.look(:first)
  expect game.private_hope() == :leaves
  game.hide()
  expect game.pass(Offer { left: 1, right: 2 })
}

test "nobody can move while a hope is showing" {
  var game = drawn_game()
  expect game.pass(Offer { left: 1, right: 2 })
  game.look(:first)
  expect not game.choose(1)
}

test "the hopes can be turned over once both have guessed at the end, and no sooner" {
  var game = drawn_game()
  while game.stage() == :telling {
    game.guess_in_private(:first, :kept)
    game.turn_over()
    expect game.revealed_deal() is none and game.yet_to_guess() == [:first, :second]
    ways = map.exits(game.story.scene())
    expect game.pass(Offer { left: ways[0], right: ways[1] }) and game.choose(ways[0])
  }

  expect game.story.turns.size == 6 and game.revealed_deal() is none
  game.turn_over()
  game.guess_in_private(:second, :love)
  game.turn_over()
  expect game.revealed_deal() is none and game.yet_to_guess() == [:first]
  game.guess_in_private(:first, :sold)
  expect game.private_guess() is none and game.revealed_guesses() is none
  game.turn_over()
  game.guess_in_private(:first, :kept)
  expect game.revealed_deal()?.agreement == 35
  expect game.revealed_guesses() == Both { first: :sold, second: :love }
}

test "every deal can be won by legal moves, whichever event comes first" {
  for dealt in deal.deck {
    for first in map.exits(map.opening) {
      var game = Game { ..drawn_game(), dealt }
      for scene in map.route_between(first, dealt.agreement) {
        spare = game.story.options().filter(other => other != scene)[0]
        expect game.pass(Offer { left: scene, right: spare }) and game.choose(scene)
      }

      granted = map.leanings(game.story.scene())
      expect game.stage() == :guessing
      expect granted.has(dealt.hopes.first) and granted.has(dealt.hopes.second)
      for player in Player.all {
        game.guess_in_private(player, dealt.hopes.of(player.other()))
      }

      game.turn_over()
      expect game.revealed_guesses() is some(guesses)
        and judge(game.story.scene(), dealt.hopes, guesses) == :held_together
    }
  }
}

test "a saved game can't skip a turn, or reveal the hopes early" {
  saved = drawn_game().saved()
  expect reloaded(SavedGame { ..saved, turns: [(Offer { left: 5, right: 6 }, 5)] }) is none
  expect reloaded(SavedGame { ..saved, revealed_guesses: none_for_either })?.stage() == :telling
}

fn Game.suspect_in_private(edit self, player: Player, hunch: Hope?) {
  @look(player)
  @set_hunch(hunch)
  @hide()
}

test "a hunch waits until both have drawn, and is then its holder's alone" {
  var game = new_game()
  for player in Player.all { game.suspect_in_private(player, :love) }
  game.set_hunch(:love)
  expect game == drawn_game()
  game.suspect_in_private(:first, :sold)
  expect game.private_hunch() is none
  game.look(:second)
  expect game.private_hunch() is none
  game.hide()
  game.look(:first)
  expect game.private_hunch() == :sold
}

test "each move keeps the hunch that its player held then, whatever is marked or reloaded later" (
  marks: [(Hope?, Hope?); 12],
  late: Hope?,
) {
  var game = drawn_game(), expected = List<Hope?>()
  for i, (firsts, seconds) in marks {
    game.suspect_in_private(:first, firsts)
    game.suspect_in_private(:second, seconds)
    expected.push(if [1, 2, 5, 6, 9, 10].has(i) { firsts } else { seconds })
    ways = game.story.options()
    expect not game.choose(map.opening)
    expect game.choose(ways[0]) or game.pass(Offer { left: ways[0], right: ways[1] })
    expect reloaded(game.saved()) == game
  }

  ended = copy game
  for player in Player.all { game.suspect_in_private(player, late) }
  expect game == ended
  for player in Player.all { game.guess_in_private(player, :love) }
  expect game.revealed_hunches() is none
  game.turn_over()
  expect game.revealed_hunches() == expected
}

test "a saved game has a hunch or a blank for every move, unless it's from before hunches" {
  var game = drawn_game()
  expect game.pass(Offer { left: 1, right: 2 })
  expect reloaded(SavedGame { ..game.saved(), past_hunches: none }) == game
  for count in [0, 2] {
    expect reloaded(SavedGame { ..game.saved(), past_hunches: List.filled(count, some(Hope.love)) })
      is none
  }
}

test "each player can draw another hope once, while they're looking, and their friend keeps theirs" {
  var game = new_game()
  game.draw_another(0)
  expect game == new_game()
  game.look(:first)
  for pick in [1, 0] {
    game.draw_another(pick)
    expect game.private_hope() == :returns and game.private_put_back() == :leaves
  }

  game.hide()
  expect game.private_put_back() is none
  game.look(:second)
  expect game.private_hope() == :kept and game.private_put_back() is none
  game.draw_another(0)
  game.hide()
  expect game.dealt == Deal.for_hopes(Both { first: :returns, second: :sold })
  game.look(:second)
  expect game.private_hope() == :sold and game.private_put_back() is none
}

test "nobody draws another hope once the story has begun" {
  var game = drawn_game()
  game.look(each(Player.first, Player.second))
  game.draw_another(0)
  game.hide()
  expect game == drawn_game()
}

test "a saved game keeps the hope that was put back, which can't be the one that's held" {
  var game = new_game()
  game.look(:second)
  game.draw_another(1)
  game.hide()
  expect reloaded(game.saved()) == game
  expect reloaded(SavedGame { ..game.saved(), put_back: Both { first: none, second: :shared } })
    is none
}
