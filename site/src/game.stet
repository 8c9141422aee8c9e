// A story, its secret hopes, and the hunches and guesses about them. All but the story are private
// to this file, and a view can only get at them through the methods named `private_` and
// `revealed_`. The only other way out is a snapshot, which package.stet keeps from the views.
import ./deal { Deal, Pick, replacements }
import ./hopes { Hope }
import ./map { Scene }
import ./moves
import ./players { Both, Player }
import ./story { Offer, Story, Turn }

part actions
part hindsight
part one_chance
part secrecy
part snapshot

pub type Stage = drawing | telling | guessing | revealed

pub const none_for_either: Both<Hope?> = Both { first: none, second: none }

pub type Game {
  dealt: Deal,
  // The hope that each player was first dealt, if they've drawn another.
  put_back: Both<Hope?> = none_for_either,
  pub readonly story: Story = Story(),
  pub readonly has_drawn: Both<Bool> = Both { first: false, second: false },
  // The player who has the screen to themselves, while the other looks away.
  pub readonly looking: Player? = none,
  // What each player takes the other's hope to be.
  guesses: Both<Hope?> = none_for_either,
  is_turned_over: Bool = false,
  // What each player suspects for now.
  hunches: Both<Hope?> = none_for_either,
  // For each move so far, the hunch that its player held when making it.
  past_hunches: List<Hope?> = [],
}
  claim @past_hunches.size == @story.move_count()
  claim @story.is_over() or (@guesses == none_for_either and not @is_turned_over)
  // Nothing happens in the story until both have a hope.
  claim (@has_drawn.first and @has_drawn.second) or @story == Story()
  // Nobody holds the hope that they put back.
  claim every player: Player { @put_back.of(player) != @dealt.hopes.of(player) }

pub fn Game.new(dealt: Deal) -> Game {
  claim result.looking is none and result.revealed_deal() is none
  claim result.dealt == dealt and result.story == Story()
  claim not result.has_drawn.first and not result.has_drawn.second
  claim result.hunches.first is none and result.hunches.second is none
  claim result.put_back.first is none and result.put_back.second is none

  Game { dealt }
}

pub fn Game.stage(self) -> Stage {
  claim (result == :drawing) == not (@has_drawn.first and @has_drawn.second)
  claim (result is :guessing | :revealed) == (@story.turns.size == 6)
  claim (result == :revealed) == @is_turned_over

  if @is_turned_over { return :revealed }
  if @story.is_over() { return :guessing }
  if @has_drawn.first and @has_drawn.second { :telling } else { :drawing }
}

// The hope of the player who's looking.
pub fn Game.private_hope(self) -> Hope? {
  claim result == match @looking {
    some(:first) => some(@dealt.hopes.first)
    some(:second) => some(@dealt.hopes.second)
    none => none
  }

  @dealt.hopes.of(try @looking)
}

// The hope that was put back by the player who's looking. Once the story begins, nobody is told.
pub fn Game.private_put_back(self) -> Hope? {
  claim result == match @looking {
    some(:first) if @stage() == :drawing => @put_back.first
    some(:second) if @stage() == :drawing => @put_back.second
    else => none
  }

  if @stage() == :drawing { @put_back.of(try @looking) } else { none }
}

pub fn Game.revealed_deal(self) -> Deal? {
  claim if result is not none { map.is_ending(@story.scene()) }
  claim if @stage() == :revealed { result == @dealt }

  if @is_turned_over { @dealt } else { none }
}

// The guess of the player who's looking.
pub fn Game.private_guess(self) -> Hope? {
  claim result == match @looking {
    some(:first) => @guesses.first
    some(:second) => @guesses.second
    none => none
  }

  @guesses.of(try @looking)
}

pub fn Game.yet_to_guess(self) -> List<Player> {
  claim every player: Player { result.has(player) == (@guesses.of(player) is none) }

  Player.all.filter(player => @guesses.of(player) is none)
}

pub fn Game.revealed_guesses(self) -> Both<Hope?>? {
  claim result == (if @stage() == :revealed { some(@guesses) } else { none })

  if @is_turned_over { @guesses } else { none }
}

// The hunch of the player who's looking.
pub fn Game.private_hunch(self) -> Hope? {
  claim result == match @looking {
    some(:first) => @hunches.first
    some(:second) => @hunches.second
    none => none
  }

  @hunches.of(try @looking)
}

// The hunch at each move, in the order that the moves were made.
pub fn Game.revealed_hunches(self) -> List<Hope?>? {
  claim result == (if @stage() == :revealed { some(@past_hunches) } else { none })

  if @is_turned_over { @past_hunches } else { none }
}

// Only one player can look at a time.
pub fn Game.look(edit self, player: Player) {
  claim identical(self, Game { ..old self, looking: old @looking else player })

  if @looking is not none { return }
  @looking = player
}

// A player has drawn once they've seen their hope and put it away.
pub fn Game.hide(edit self) {
  claim identical(self, Game { ..old self, looking: none, has_drawn: @has_drawn })
  claim every player: Player {
    @has_drawn.of(player) == (old @has_drawn.of(player) or old @looking == player)
  }

  if @looking.take() is some(player) { @has_drawn.of(player) = true }
}

// The player who's looking puts their hope back, and takes the replacement at `pick`.
pub fn Game.draw_another(edit self, pick: Pick) {
  claim identical(self, Game { ..old self, dealt: @dealt, put_back: @put_back })
  claim every player: Player {
    if @stage() == :drawing and @looking == player and old @put_back.of(player) is none {
      @put_back.of(player) == old @dealt.hopes.of(player)
        and @dealt.hopes.of(player) == replacements(old @dealt.hopes.of(player))[pick]
    } else {
      @put_back.of(player) == old @put_back.of(player)
        and @dealt.hopes.of(player) == old @dealt.hopes.of(player)
    }
  }

  player = @looking else return
  if @stage() != :drawing or @put_back.of(player) is not none { return }
  @put_back.of(player) = @dealt.hopes.of(player)
  @dealt = @dealt.redrawn(player, pick)
}

fn Game.can_move(self) -> Bool { @stage() == :telling and @looking is none }

spec fn is_ready(game: Game) -> Bool {
  game.has_drawn.first and game.has_drawn.second and game.looking is none
}

// The holder chooses, and keeps the string until they've made the next offer.
pub fn Game.choose(edit self, scene: Scene) -> Bool {
  spec before = old @story
  claim result == (is_ready(old self) and before.offer is some(offer) and offer.has(scene))
  claim if result { @private_hope() is none } else { identical(self, old self) }
  claim if result and before.offer is some(received) {
    @story.turns == before.turns + [Turn { player: before.holder, received, chosen: scene }]
      and @story.holder == before.holder
      and @story.offer is none
  }

  claim if result {
    @past_hunches == old @past_hunches + [@hunches.of(before.holder)]
  }

  claim identical(self, Game { ..old self, story: @story, past_hunches: @past_hunches })

  hunch = @hunches.of(@story.holder)
  if not @can_move() or not @story.choose(scene) { return false }
  @past_hunches.push(hunch)
  true
}

// The string is never handed over while a hope is showing.
pub fn Game.pass(edit self, offer: Offer) -> Bool {
  spec before = old @story
  claim result == (is_ready(old self) and before.offer is none and offer.follows(before.scene()))
  claim if result { @private_hope() is none } else { identical(self, old self) }
  claim if result {
    @story.turns == before.turns and @story.holder != before.holder and @story.offer == offer
  }

  claim if result {
    @past_hunches == old @past_hunches + [@hunches.of(before.holder)]
  }

  claim identical(self, Game { ..old self, story: @story, past_hunches: @past_hunches })

  hunch = @hunches.of(@story.holder)
  if not @can_move() or not @story.pass(offer) { return false }
  @past_hunches.push(hunch)
  true
}

// The player who's looking marks a hunch, or clears it with none. Any hope is taken, as for a
// guess.
pub fn Game.set_hunch(edit self, hunch: Hope?) {
  claim identical(self, Game { ..old self, hunches: @hunches })
  claim every player: Player {
    if @stage() == :telling and @looking == player {
      @hunches.of(player) == hunch
    } else {
      @hunches.of(player) == old @hunches.of(player)
    }
  }

  if @stage() == :telling and @looking is some(player) { @hunches.of(player) = hunch }
}

// The guess is made by the player who's looking. Any hope is taken, since to refuse one for
// answering their own question would say what that question is.
pub fn Game.guess(edit self, hope: Hope) {
  claim identical(self, Game { ..old self, guesses: @guesses })
  claim every player: Player {
    if @stage() == :guessing and @looking == player {
      @guesses.of(player) == hope
    } else {
      @guesses.of(player) == old @guesses.of(player)
    }
  }

  // Nobody can change a guess once they've seen the answer.
  claim if @revealed_deal() is not none { identical(self, old self) }

  if @stage() == :guessing and @looking is some(player) { @guesses.of(player) = hope }
}

pub fn Game.turn_over(edit self) {
  claim identical(self, Game { ..old self, is_turned_over: @is_turned_over })
  claim (@revealed_deal() is not none)
    == (old @is_turned_over or (@guesses.first is not none and @guesses.second is not none))

  if @yet_to_guess().is_empty() { @is_turned_over = true }
}
