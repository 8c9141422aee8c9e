import ../map { Scene }
import ../sitting
import ../story { Story }
import ./tags { Icons, Leanings }

// An event that could happen next in the story. Its letter is on the map too.
pub view EventCard(scene: Scene, told: Story, letter: Str, is_marked: Bool, on.toggle) {
  closed = map.endings_closed(told.scene(), scene)

  <button class="plain event" aria-pressed={is_marked} on.click={on.toggle()}>
    <span class="title">{sitting.words.title_of(scene)}</span>
    <span class="letter" aria-hidden="true">{letter}</span>
    <span class="text">{sitting.words.events[scene].text}</span>
    <span class="note tugs">{sitting.words.foretell(told.path(), scene)}</span>
    <span class="note">
      if map.is_ending(scene) { "Grants " } else { "Leans " }
      <Leanings scene={scene}/>
    </span>
    if not closed.is_empty() and not map.is_ending(scene) {
      <span class="note closes">
        "Rules out: "
        for i, ending in closed key ending {
          if i > 0 { <span class="sr-only">" · "</span> }
          <span class="closed"><Icons scene={ending}/>{sitting.words.title_of(ending)}</span>
        }
      </span>
    }
  </button>
}
