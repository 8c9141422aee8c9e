import ../map { Scene }
import ../sitting
import ./tags { Leanings }

// An event that could happen `after` the current scene. Its letter is on the map too.
pub view EventCard(scene: Scene, after: Scene, letter: Str, is_marked: Bool, on.toggle) {
  closed = map.endings_closed(after, scene).map(ending => sitting.words.title_of(ending))

  <button class="plain event" aria-pressed={is_marked} on.click={on.toggle()}>
    <span class="title">{sitting.words.title_of(scene)}</span>
    <span class="letter" aria-hidden="true">{letter}</span>
    <span class="text">{sitting.words.events[scene].text}</span>
    <span class="note">
      if map.is_ending(scene) { "Grants " } else { "Leans " }
      <Leanings scene={scene}/>
    </span>
    if not closed.is_empty() and not map.is_ending(scene) {
      <span class="note closes">"Rules out: {closed.join(" · ")}"</span>
    }
  </button>
}
