// The private cards, which are shown while the other player looks away. One has a hope and a hunch,
// and the other a guess.
import icons { Icon }
import widgets/dialog
import ../deal { partners }
import ../game { Game }
import ../hopes { Hope }
import ../map
import ../outlook { Outlook }
import ../players { Player }
import ../sitting { name_of }
import ../story { Story }
import ../stray
import ./hope_card { HopeCard }
import ./prospects { Prospects }
import ./tags { HopeTag, Leanings }

// The button that shows a card waits this long, so that a double click can't land on it.
const time_to_look_away = 800ms
const longest_look = 30s

// The ids by which stray.stet measures these buttons as they go.
const show_button = "show-card"
const hide_button = "hide-card"

pub type Card = hope | guess

data Request { player: Player, card: Card }

var asking: Request? = none

// A card that's showing belongs to the player whose friend was told to look away.
tested claim sitting.playing?.looking is none or sitting.playing?.looking == @asking?.player

pub fn ask_to_look(player: Player, card: Card) { @asking = Request { player, card } }

fn show(player: Player, click: PointerEvent) {
  stray.note_going(show_button, click)
  sitting.look(player)
}

fn put_away(click: PointerEvent? = none) {
  stray.note_going(hide_button, click)
  close_dialog()
}

// The warning goes by this alone, since it has no closing button to be wary of afterward.
fn close_dialog() {
  sitting.hide()
  @asking = none
}

pub view PrivateLook(current: Game) {
  Request { player, card } = @asking else return

  <dialog.Dialog
    class="private {player.name}"
    aria-label="{name_of(player)}’s {card.name}"
    on.close={if current.looking is none { close_dialog() } else { put_away() }}
    on.pointerdown={stray.begin_press(event)}
  >
    if current.private_hope() is some(hope) {
      <ShownCard card={card}>
        match card {
          :hope => <OwnHope hope={hope}>
            if current.stage() == :drawing {
              <DrawAnother put_back={current.private_put_back()}/>
            } else if current.stage() == :telling {
              <Hunch
                friend={player.other()}
                own={hope}
                hunch={current.private_hunch()}
                told={current.story}
              />
            }
          </OwnHope>
          :guess => <Guess
            friend={player.other()}
            own={hope}
            hunch={current.private_hunch()}
            guessed={current.private_guess()}
          />
        }
      </ShownCard>
    } else {
      <Warning player={player} card={card}/>
    }
  </dialog.Dialog>
}

view Warning(player: Player, card: Card) {
  var is_ready = false

  task get_ready {
    await sleep(time_to_look_away)
    @is_ready = true
  }

  // By the time that they come back to this page, it may have another game.
  task close_on_leaving {
    await Window.wait_for(["visibilitychange"])
    close_dialog()
  }

  <div class="secret">
    <h2>"{name_of(player.other())}, look away"</h2>
    <p class="aside">"The next card is for {name_of(player)} alone."</p>
    <button
      id={show_button}
      class="go"
      disabled={not @is_ready}
      on.click={if stray.end_press(event) == :meant { show(player, event) }}
    >
      "I’m {name_of(player)}. Show my {card.name}"
    </button>
    <button class="ghost" on.click={close_dialog()}>"Not now"</button>
  </div>
}

// A card that's left on the screen is put away, since anyone might come back to it.
view ShownCard(card: Card, children: view()) {
  task hide_in_time {
    await sleep(longest_look)
    put_away()
  }

  task hide_on_leaving {
    await Window.wait_for(["blur", "visibilitychange"])
    put_away()
  }

  <div class="shown">
    <div class="scroller" tabindex="0" autofocus>
      <div class="secret">children()</div>
      <p class="more" aria-hidden="true">"More below"<Icon name={icons.chevrons_down}/></p>
    </div>
    <button id={hide_button} class="go" on.click={put_away(click: event)}>
      "Hide my {card.name}"
    </button>
  </div>
}

view OwnHope(hope: Hope, children: view()) {
  <HopeCard key={hope} heading="Your secret hope" hope={hope}/>
  children()
  <p class="aside">
    "These three endings grant it. Just one of them grants your friend’s hope too."
  </p>
  <ul class="granting">
    for ending in map.endings.filter(ending => map.grants(ending, hope)) {
      <li><cite>{sitting.words.title_of(ending)}</cite><Leanings scene={ending}/></li>
    }
  </ul>
}

view DrawAnother(put_back: Hope?) {
  <div class="another" role="status">
    if put_back is some(hope) {
      <p>"You put back “{sitting.words.label(hope)}”."</p>
    } else {
      <button on.click={if stray.end_press(event) == :meant { sitting.draw_another() }}>
        <Icon name={icons.shuffle}/>"Draw another"
      </button>
    }
  </div>
}

view Hunch(friend: Player, own: Hope, hunch: Hope?, told: Story) {
  <section class="hunch">
    <h2 id="friends-hope">"Your hunch about {name_of(friend)}"</h2>
    <p class="aside">
      if hunch is none { "Mark a hope, to try it out." } else { "Press it again to clear it." }
    </p>
    <Choices card={:hope} own={own} marked={hunch}/>
    <div class="outlook" role="status">
      if hunch is some(hope) and Outlook.of(told, own, hope) is some(ahead) {
        <Prospects ahead={ahead}/>
      }
    </div>
  </section>
}

// The six hopes that the friend may hold, to mark a hunch among on a hope's card, or a guess on a
// guess's. The card's heading labels them.
view Choices(card: Card, own: Hope, marked: Hope?) {
  fn mark(hope: Hope) {
    match card {
      :hope => sitting.set_hunch(if marked == hope { none } else { hope })
      :guess => sitting.guess(hope)
    }
  }

  <div class="choices" role="group" aria-labelledby="friends-hope">
    for hope in partners(own) {
      <button
        class="plain"
        aria-pressed={marked == hope}
        on.click={if stray.end_press(event) == :meant { mark(hope) }}
      >
        <HopeTag hope={hope}/>
      </button>
    }
  </div>
}

view Guess(friend: Player, own: Hope, hunch: Hope?, guessed: Hope?) {
  <div class="guess">
    <h2 id="friends-hope">"What was {name_of(friend)} hoping for?"</h2>
    if hunch is some(hope) {
      <p class="last-hunch">"At the ending, your hunch was “{sitting.words.label(hope)}”."</p>
    }
    <Choices card={:guess} own={own} marked={guessed}/>
    <p class="aside">
      if guessed is some(hope) {
        "Your guess is “{sitting.words.label(hope)}”. You can change it until the hopes are turned over."
      } else {
        "It’s one of these six, since it answers a different question from yours."
      }
    </p>
  </div>
}
