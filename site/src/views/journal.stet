// The story as it's been told, with what each player passed over, which is the evidence for reading
// them.
import ../map { Scene }
import ../players { Player }
import ../sitting { name_of }
import ../story { Story }
import ./tags { Leanings }

pub view Journal(told: Story) {
  <article class="journal">
    <h2>{sitting.words.title}</h2>
    <p class="prose">{sitting.words.events[map.opening].text}</p>
    for i, turn in told.turns key i {
      chapter = sitting.words.chapters[i]
      <section>
        <div>
          <h3>"{i + 1}. {chapter.title}"</h3>
          <p class="prose">"{chapter.setting} {sitting.words.events[turn.chosen].text}"</p>
        </div>
        <ul class.endings={map.is_ending(turn.chosen)}>
          for scene in told.withheld_from(i) {
            <Clue player={turn.player.other()} verb="held back" scene={scene}/>
          }
          <Clue player={turn.player} verb="turned down" scene={turn.refused()}/>
          <Clue player={turn.player} verb="chose" scene={turn.chosen}/>
        </ul>
      </section>
    }
  </article>
}

view Clue(player: Player, verb: Str, scene: Scene) {
  <li class={player.name}>
    <span class="clue">
      <span class="who">{name_of(player)}</span>
      " {verb} "
      <cite>{sitting.words.title_of(scene)}</cite>
    </span>
    <Leanings scene={scene}/>
  </li>
}
