import ./game { Game }
import ./reading
import ./sitting
import ./stray
import ./views/drawing { Drawing }
import ./views/ending { Guessing, Reveal }
import ./views/home { Home }
import ./views/journal { Journal }
import ./views/looking_back { LookingBack }
import ./views/secrets { PrivateLook }
import ./views/strings { Strings }
import ./views/telling { Telling }
import ./views/top_bar { TopBar }

// A snapshot has every hope, hunch and guess, so nothing that draws may ask for it, even by way
// of a helper. package.stet closes the other ways to them.
claim never uses Game.snapshot except [sitting.save]

// Every new game comes from the one function that's proved to deal at random.
claim never uses Game.new except [sitting.deal_hopes]

// Likewise for every hope that's drawn in place of another.
claim never uses Game.draw_another except [sitting.draw_another]

// No press shows or changes a secret unless it was found to be meant.
claim before Game.turn_over(_) { stray.end_press returned :meant }
claim before Game.look(_, _) { stray.end_press returned :meant }
claim before Game.draw_another(_, _) { stray.end_press returned :meant }
claim before Game.set_hunch(_, _) { stray.end_press returned :meant }
claim before Game.guess(_, _) { stray.end_press returned :meant }

// Loading a game replays its moves, and otherwise they're made only from the marked events.
claim before sitting.make_move() { stray.end_press returned :meant }
claim never uses Game.choose except [sitting.make_move, game.Snapshot.replay]
claim never uses Game.pass except [sitting.make_move, game.Snapshot.replay]

view Page() {
  <main class="page dark {sitting.book.name}" on.pointerdown={stray.begin_press(event)}>
    if sitting.playing is some(current) { <Play current={current}/> } else { <Home/> }
  </main>
}

view Play(current: Game) {
  <TopBar stage={current.stage()} told={current.story}/>
  match current.stage() {
    :drawing => <Drawing current={current}/>
    :telling => <Telling told={current.story}/>
    :guessing => <Guessing current={current}/>
    :revealed => <Afterward current={current}/>
  }
  <PrivateLook current={current}/>
}

view Afterward(current: Game) {
  dealt = current.revealed_deal() else return
  guesses = current.revealed_guesses() else return
  hunches = current.revealed_hunches() else return
  beads = reading.beads(current.story, hunches, dealt.hopes)

  <Reveal ending={current.story.scene()} dealt={dealt} guesses={guesses}/>
  <LookingBack told={current.story} dealt={dealt} beads={beads}/>
  <Strings beads={beads} hopes={dealt.hopes} guesses={guesses}/>
  <div class="again">
    <button class="go" on.click={sitting.play_again()}>"Swap seats and deal again"</button>
    <button class="ghost" on.click={sitting.leave()}>"Back to the tales"</button>
  </div>
  <Journal told={current.story}/>
}
