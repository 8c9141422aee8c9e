// The screen that both players see before the story, with a card face down for each.
import ../game { Game }
import ../map
import ../players { Player }
import ../sitting { name_of }
import ./secrets { ask_to_look }

pub view Drawing(current: Game) {
  <section class="drawing">
    <p class="eyebrow">{sitting.words.title}</p>
    <h2 tabindex="-1" autofocus>{sitting.words.title_of(map.opening)}</h2>
    <p class="prose">{sitting.words.events[map.opening].text}</p>
    <div class="backs">
      for player in Player.all {
        has_drawn = current.has_drawn.of(player)
        <button
          class="plain back {player.name}"
          class.drawn={has_drawn}
          on.click={ask_to_look(player, :hope)}
        >
          <svg viewBox="0 0 120 150" aria-hidden="true">
            <path d="M 20 12 H 100 L 20 96 L 60 138 L 100 96 L 20 12 V 138 L 100 54 L 60 12 L 20 54 L 100 138 V 12 M 20 138 H 100"/>
          </svg>
          if has_drawn {
            "{name_of(player)} has drawn"
          } else {
            "{name_of(player)}, draw your hope"
          }
        </button>
      }
    </div>
    <p class="aside">"Draw one at a time. The story begins when you both have a hope."</p>
  </section>
}
