// The screen that both players watch while the story is told. It's given the Story alone, and so
// can't show a hope.
import ../hopes { Question }
import ../map
import ../moves
import ../sitting { name_of }
import ../story { Story }
import ../stray
import ./cradle { Cradle }
import ./event_card { EventCard }
import ./story_map { Pin, StoryMap }
import ./tags { HopeTag }

const letters = ["A", "B", "C", "D"]

pub view Telling(told: Story) {
  live marked = sitting.marked
  live needed = if told.is_choosing() { 1 } else { 2 }
  live options = told.options()

  <div class="telling {told.holder.name}">
    <Cradle
      words={sitting.words}
      path={if told.is_choosing() { told.path() + @marked } else { told.path() }}
    />
    <Latest told={told}/>
    <StoryMap told={told} lit={if @marked.is_empty() { @options } else { @marked }}>
      for i, scene in @options key scene {
        <Pin from={told.scene()} scene={scene} letter={letters[i]} is_marked={@marked.has(scene)}/>
      }
    </StoryMap>
    <section class="move" key={(told.turns.size, told.is_choosing())}>
      <Prompt told={told}/>
      <div class="options">
        for i, scene in @options key scene {
          <EventCard
            scene={scene}
            told={told}
            letter={letters[i]}
            is_marked={@marked.has(scene)}
            on.toggle={sitting.toggle_mark(scene, @needed)}
          />
        }
      </div>
      <div class="foot">
        <button
          class="go"
          disabled={@marked.size < @needed}
          on.click={if stray.end_press(event) == :meant { sitting.make_move() }}
        >
          if told.is_choosing() {
            "Let it happen"
          } else {
            "Pass the string to {name_of(told.holder.other())}"
          }
        </button>
      </div>
    </section>
  </div>
}

view Latest(told: Story) {
  <section class="latest">
    <p class="eyebrow">
      if told.turns.last() is some(turn) { "{name_of(turn.player)} chose" } else { "How it begins" }
    </p>
    <h2>{sitting.words.title_of(told.scene())}</h2>
    <p class="prose">{sitting.words.events[told.scene()].text}</p>
    <dl class="questions">
      for question in Question.all {
        <dt>{sitting.words.asks(question)}</dt>
        <dd>
          for hope in question.answers() { <HopeTag hope={hope}/> }
        </dd>
      }
    </dl>
  </section>
}

view Prompt(told: Story) {
  chapter = sitting.words.chapters.get(told.turns.size) else return
  turn = moves.turn_of(told.move_count())

  <div class="prompt">
    <p class="eyebrow">
      if turn == 0 { "To begin" } else { "Turn {turn} of {map.turn_count}" }
    </p>
    <h2 tabindex="-1" autofocus>
      <span class="who">{name_of(told.holder)}</span>
      if not told.is_choosing() {
        ", pick two to offer {name_of(told.holder.other())}"
      } else if turn == map.turn_count {
        ", your turn to hold it. How does it end?"
      } else {
        ", your turn to hold it. Which happens?"
      }
    </h2>
    <p class="prose"><cite>"{chapter.title}. "</cite>{chapter.setting}</p>
  </div>
}
