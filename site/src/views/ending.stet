// The end of the story: a guess at each other's hope, and then the cards are turned over.
import ../deal { Deal }
import ../game { Game }
import ../hopes { Hope }
import ../map { Scene }
import ../players { Both, Player }
import ../sitting { name_of }
import ../stray
import ../verdict { Verdict, judge }
import ./cradle { Cradle }
import ./hope_card { HopeCard }
import ./secrets { ask_to_look }
import ./tags { Leanings }

pub view Guessing(current: Game) {
  told = current.story
  awaited = current.yet_to_guess()

  <div class="finale">
    <Cradle words={sitting.words} path={told.path()}/>
    <div class="last-words">
      <p class="eyebrow">"The end"</p>
      <h2 tabindex="-1" autofocus>{sitting.words.title_of(told.scene())}</h2>
      <p class="prose">{sitting.words.events[told.scene()].text}</p>
      <Leanings scene={told.scene()}/>
    </div>
    <div class="guessers">
      for player in Player.all {
        has_guessed = not awaited.has(player)
        <button
          class="plain {player.name}"
          class.guessed={has_guessed}
          on.click={ask_to_look(player, :guess)}
        >
          if has_guessed {
            "{name_of(player)} has guessed"
          } else {
            "{name_of(player)}, make your guess"
          }
        </button>
      }
    </div>
    <p class="aside awaited" role="status">
      match awaited {
        [] => "You have both guessed. To change a guess, open your card again."
        [player] => "{name_of(player)} has yet to guess."
        else => "{name_of(:first)} and {name_of(:second)} have yet to guess."
      }
    </p>
    <button
      class="go"
      disabled={not awaited.is_empty()}
      on.click={if stray.end_press(event) == :meant { sitting.turn_over() }}
    >
      "Turn over the hopes"
    </button>
  </div>
}

fn headline(verdict: Verdict) -> Text {
  match verdict {
    :held_together => "You held it together"
    :lucky => "Both hopes came true, with some luck"
    :only(player) => "Only {name_of(player)}’s hope came true"
    :slipped => "It slipped through all your fingers"
  }
}

pub view Reveal(ending: Scene, dealt: Deal, guesses: Both<Hope?>) {
  <section class="reveal">
    <h2 tabindex="-1" autofocus>{headline(judge(ending, dealt.hopes, guesses))}</h2>
    for player in Player.all {
      hope = dealt.hopes.of(player)
      reader = name_of(player.other())
      <div class="outcome {player.name}">
        <HopeCard heading="{name_of(player)} hoped" hope={hope}/>
        <p class="prose">
          <strong class="who">
            if map.grants(ending, hope) { "It came true." } else { "It wasn’t to be." }
          </strong>
          match guesses.of(player.other()) {
            some(guess) if guess == hope => " {reader} guessed it."
            some(guess) => " {reader} guessed “{sitting.words.label(guess)}”."
            none => {}
          }
        </p>
      </div>
    }
  </section>
}
