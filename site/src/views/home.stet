// The first screen, where two friends sit down.
import ../map
import ../players { Player }
import ../shelf { Book }
import ../sitting
import ./cradle { Cradle }

pub view Home() {
  <div class="home">
    <form on.submit={sitting.deal_hopes()}>
      <p class="eyebrow">"Two friends · one screen · ten minutes"</p>
      <h1 tabindex="-1" autofocus>"Your Turn to Hold It"</h1>
      if sitting.is_story_lost {
        <p class="lost" role="alert">"Your last story couldn't be opened."</p>
      }
      <p class="prose">
        "Pass a story back and forth like a loop of string. You each have a secret hope for how it "
        "ends, and you may not say what it is."
      </p>
      <div class="shelf" role="group" aria-label="Tale">
        for book in Book.all {
          <button
            type="button"
            class="plain"
            aria-pressed={book == sitting.book}
            on.click={sitting.open_book(book)}
          >
            <cite>{book.tale().title}</cite>
            <span class="aside">{book.tale().blurb}</span>
          </button>
        }
      </div>
      <div class="names">
        for player in Player.all {
          <label class={player.name}>
            <span class="who">
              if player == :first { "First player" } else { "Second player" }
            </span>
            <input
              maxlength="16"
              autocomplete="off"
              placeholder="A name, if you like"
              value={sitting.names.of(player)}
              on.input={sitting.rename(player, value)}
            />
          </label>
        }
      </div>
      <button class="go">"Deal the hopes"</button>
    </form>
    <Cradle words={sitting.words} path={[map.opening]}/>
  </div>
  <Rules/>
}

pub view Rules() {
  <ol class="rules">
    <li>
      <h2>"Draw a hope"</h2>
      "Nine endings ring the story’s map, and three grant your hope. Just one of those grants your "
      "friend’s too. Until the story begins, you may put yours back and draw another, once. Talk all "
      "you like, but never name your hope."
    </li>
    <li>
      <h2>"Choose, then offer"</h2>
      "On your turn, choose which of two events happens. Then pick the two that your friend will "
      "choose between. You have three turns each."
    </li>
    <li>
      <h2>"Read each other"</h2>
      "Each event leans toward two hopes. Watch what your friend chooses and offers, and make room "
      "for it. From turn 3, endings start to close."
    </li>
    <li>
      <h2>"Try a hunch"</h2>
      "On your hope card you may mark a hunch at your friend’s hope, and see which events keep both "
      "open. Change or clear it at any look. It isn’t a move or a guess, and is secret until the reveal."
    </li>
    <li>
      <h2>"Guess in secret"</h2>
      "After the ending, guess your friend’s hope. Winning takes both hopes coming true, and both "
      "guesses being right."
    </li>
  </ol>
}
