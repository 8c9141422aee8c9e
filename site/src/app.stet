import icons { Icon }
import ./game { Game }
import ./players { Player }
import ./sitting { name_of }
import ./views/ending { Guessing, Reveal }
import ./views/home { Home }
import ./views/looking_back { LookingBack }
import ./views/secrets { Drawing, PrivateLook, ask_to_look }
import ./views/telling { Telling }

view Page() {
  <main class="page dark">
    if sitting.playing is some(current) { <Play current={current}/> } else { <Home/> }
  </main>
}

view Play(current: Game) {
  <TopBar can_look={current.stage() is :telling | :guessing}/>
  match current.stage() {
    :drawing => <Drawing current={current}/>
    :telling => <Telling told={current.story}/>
    :guessing => <Guessing told={current.story}/>
    :revealed => <Afterward current={current}/>
  }
  <PrivateLook current={current}/>
}

view Afterward(current: Game) {
  dealt = current.revealed_deal() else return
  guesses = current.guesses else return

  <Reveal ending={current.story.scene()} dealt={dealt} guesses={guesses}/>
  <LookingBack told={current.story} dealt={dealt}/>
}

view TopBar(can_look: Bool) {
  <header>
    <h1>"Your Turn to Hold It"</h1>
    if can_look {
      for player in Player.all {
        <button class="ghost who {player.name}" on.click={ask_to_look(player)}>
          <Icon name={icons.eye}/>"{name_of(player)}’s hope"
        </button>
      }
    }
  </header>
}
