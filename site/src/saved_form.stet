// The text that a tab stores. All that's known of its layout, today's and every older one, is here.
import json { Json }
import ./game { Game, Snapshot, none_for_either }
import ./hopes { Hope }
import ./map { Scene }
import ./players { Both }
import ./shelf { Book }
import ./story { Offer }

// All that a reload keeps.
pub data Sitting {
  names: Both<Text>,
  book: Book,
  playing: Game?,
  // The events that are marked on the shared screen, but not yet played.
  marked: List<Scene>,
  // Counting private cards gives every look something to save, so a save that fails after one
  // doesn't point to a hunch, or to a hope that was put back.
  cards_put_away: Int,
}

pub data Saved {
  names: Both<Text> = Both { first: "", second: "" },
  book: Book = :tern_point,
  playing: SavedGame? = none,
  marks: Marks = Marks {},
  cards_put_away: Int = 0,
  // Only `from_text` sets this.
  unread: Text? = none,
}

Saved is Json { marks as "picks" }

// What's marked on the shared screen. Only an old save has guesses here.
pub data Marks { events: List<Scene> = [], guesses: Both<Hope?> = none_for_either }
Marks is Json { events as "cards" }

pub data SavedGame {
  hopes: Both<Hope>,
  has_drawn: Both<Bool>,
  turns: List<(Offer, Scene)>,
  offer: Offer?,
  // A save has the first of these once the hopes are turned over, and the second until then.
  revealed_guesses: Both<Hope?>?,
  hidden_guesses: Both<Hope?>? = none,
  hunches: Both<Hope?> = none_for_either,
  past_hunches: List<Hope?>? = none,
  put_back: Both<Hope?> = none_for_either,
}

SavedGame is Json { revealed_guesses as "guesses" }

// A failed save is reported on the shared screen. So every save is padded to more than the longest
// game needs, or one that failed for want of room could give away that there's a hunch.
pub fn to_text(saved: Saved) -> Text { json.encode(saved).pad_end(1200) }

// Unreadable text gets a value of its own. If it got none, the slot would neither report it to a
// page that wakes, nor save a blank first screen over it.
pub fn from_text(text: Str) -> Saved? { json.try_decode<Saved>(text) else Saved { unread: text } }

pub fn Saved.of(sitting: Sitting) -> Saved {
  Saved {
    names: sitting.names,
    book: sitting.book,
    playing: sitting.playing.map(game => SavedGame.of(game.snapshot())),
    marks: Marks { events: sitting.marked },
    cards_put_away: sitting.cards_put_away,
  }
}

pub fn Saved.load(self) -> Sitting {
  Sitting {
    names: @names,
    book: @book,
    playing: @playing?.to_snapshot(@marks.guesses).replay(),
    marked: @marks.events,
    cards_put_away: @cards_put_away,
  }
}

// Whether there was a story here that can't be opened.
pub fn Saved.is_refused(self) -> Bool {
  @unread is not none or (@playing is not none and @load().playing is none)
}

pub fn SavedGame.of(game: Snapshot) -> SavedGame {
  SavedGame {
    hopes: game.hopes,
    has_drawn: game.has_drawn,
    turns: game.turns,
    offer: game.offer,
    revealed_guesses: if game.is_turned_over { game.guesses } else { none },
    hidden_guesses: if game.is_turned_over { none } else { game.guesses },
    hunches: game.hunches,
    past_hunches: game.past_hunches,
    put_back: game.put_back,
  }
}

// This is where old saves are brought up to date. One from before guesses were hidden may have them
// among its marks, and one from before hunches has no past ones.
fn SavedGame.to_snapshot(self, marked_guesses: Both<Hope?>) -> Snapshot {
  claim (result.hopes, result.put_back, result.has_drawn) == (@hopes, @put_back, @has_drawn)
  claim (result.turns, result.offer, result.hunches) == (@turns, @offer, @hunches)
  claim result.guesses == (@revealed_guesses else @hidden_guesses else marked_guesses)
  claim result.is_turned_over == (@revealed_guesses is not none)
  claim match @past_hunches {
    some(past) => result.past_hunches == past
    none => result.past_hunches.size == 2 * @turns.size + (if @offer is none { 0 } else { 1 })
      and every hunch in result.past_hunches { hunch is none }
  }

  move_count = 2 * @turns.size + Int(@offer is not none)
  Snapshot {
    hopes: @hopes,
    put_back: @put_back,
    has_drawn: @has_drawn,
    turns: @turns,
    offer: @offer,
    hunches: @hunches,
    past_hunches: @past_hunches else List<Hope?>.filled(move_count, none),
    guesses: @revealed_guesses else @hidden_guesses else marked_guesses,
    is_turned_over: @revealed_guesses is not none,
  }
}

// A sitting loads just as it was saved, and its game is the replay of the game's snapshot.
// `a_snapshot_replays_the_same` says that's the same game, with nobody looking.
pub proof fn a_saved_sitting_loads_the_same(sitting: Sitting) {
  claim Saved.of(sitting).load()
    == Sitting { ..sitting, playing: sitting.playing?.snapshot().replay() }
}

// The tab keeps it as JSON.
pub proof fn a_saved_game_reads_back(saved: SavedGame) {
  claim json.try_decode<SavedGame>(json.encode(saved)) == saved
}
