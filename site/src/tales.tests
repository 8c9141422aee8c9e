// Only reading can tell whether a story contradicts itself. This keeps out the ones that a player
// met.
import ./map { Scene }
import ./shelf { Book }

// The words of the story in which these events are chosen.
fn story_of(book: Book, titles: [Str]) -> Text {
  events = book.tale().events
  var here: Scene = map.opening, story = ""
  for title in titles {
    here = map.exits(here).first_where(next => events[next].title == title)
      else panic("each event follows the last on the map")
    story.add(events[here].text + "\n")
  }

  story
}

test "Zelda may throw again after \"Enough\", and Pia may still go after \"The outline\"" {
  story = story_of(:circus, [
    "A price for everything",
    "The lead wagon",
    "Enough",
    "The Lovers, twice",
    "The outline",
    "Second billing",
  ])
  expect story.contains("the knives have made a heart") and not story.contains("never throw")
  expect story.contains("the toast of Paris") and not story.contains("tears up her contract")
}

test "Ines may still go after \"Over the embers\"" {
  story = story_of(:tern_point, [
    "A man with a tape measure", "Ines takes the wheel", "Father’s fiddle", "A note in the lid",
    "Over the embers", "Rice on the jetty",
  ])
  expect story.contains("maps coasts") and not story.contains("lights the bonfire with")
}
