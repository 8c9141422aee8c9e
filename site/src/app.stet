import ./game { Game }
import ./sitting
import ./views/cradle { Cradle }
import ./views/home { Home }
import ./views/secrets { Drawing, PrivateLook }

view Page() {
  <main class="page dark">
    if sitting.playing is some(current) { <Play current={current}/> } else { <Home/> }
  </main>
}

view Play(current: Game) {
  match current.stage() {
    :drawing => <Drawing current={current}/>
    else => <Cradle words={sitting.words} path={current.story.path()}/>
  }
  <PrivateLook current={current}/>
}
