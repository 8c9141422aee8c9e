// The page's state: who is playing, which tale, and the game so far.
import json { Json }
import storage
import ./deal { deck }
import ./game { Game, SavedGame, no_guesses }
import ./hopes { Hope }
import ./map { Scene }
import ./players { Both, Player }
import ./shelf { Book }
import ./story { Offer }

// Only an older save has `guesses` here, from when they were marked on the shared screen.
data Picks { cards: List<Scene> = [], guesses: Both<Hope?> = no_guesses }
Picks is Json

data Saved {
  names: Both<Text> = Both { first: "", second: "" },
  book: Book = :tern_point,
  playing: SavedGame? = none,
  picks: Picks = Picks {},
  cards_put_away: Int = 0,
  // Only `read_saved` sets this.
  unread: Text? = none,
}

Saved is Json

// Unreadable text gets a value of its own. If it got none, the slot would neither report it to a
// page that wakes, nor save a blank first screen over it.
fn read_saved(text: Str) -> Saved? { json.try_decode<Saved>(text) else Saved { unread: text } }

// A failed save is reported on the shared screen. So every save is padded to more than the longest
// game needs, or one that failed for want of room could give away that there's a hunch.
fn write_saved(saved: Saved) -> Text { json.encode(saved).pad_end(1200) }

fn Saved.load(self) -> Game? {
  saved = try @playing
  SavedGame { ..saved, hidden_guesses: saved.hidden_guesses else @picks.guesses }.load()
}

// Each tab keeps its own game, so one tab can never move another's. A duplicated tab gets a copy.
live store = storage.slot(
  "sitting",
  Saved {},
  from_text: read_saved,
  to_text: write_saved,
  area: :session,
  on.outside_change: catch_up(),
)

live is_save_refused = @store.value.unread is not none
  or (@store.value.playing is not none and @store.value.load() is none)

pub var names = @store.value.names
pub var book = @store.value.book
pub var playing: Game? = @store.value.load()

// The cards that are marked on the shared screen, but not yet played.
pub var marked = @store.value.picks.cards

// This gives every look something to save, so a save that fails after one doesn't point to a hunch,
// or to a hope that was put back.
var cards_put_away = @store.value.cards_put_away

// This outlasts the refused save, which is written over at once.
pub var is_story_lost = @is_save_refused

pub live words = @book.tale()

task save {
  restart on @names, @book, @playing, @marked, @cards_put_away, @is_save_refused

  // Unreadable text is set aside first, where a slot would put it.
  if @store.value.unread is some(text) { _ = Storage.set(:session, "sitting.unread", text) }
  picks = Picks { cards: @marked }
  @store.set(Saved {
    names: @names,
    book: @book,
    playing: @playing?.saved(),
    picks,
    cards_put_away: @cards_put_away,
  })
}

// Back can wake this page after a later visit, in the same tab, has played on.
fn catch_up() {
  @names = @store.value.names
  @book = @store.value.book
  @playing = @store.value.load()
  @marked = @store.value.picks.cards
  @cards_put_away = @store.value.cards_put_away
  @is_story_lost = @is_save_refused
}

// This isn't part of the story, so it has a key of its own, and nobody is told if it can't be kept.
pub fn keep_vacated_note(note: Str?) { _ = Storage.set(:session, "vacated", note) }

pub fn vacated_note() -> Text { Storage.get(:session, "vacated") else "" }

pub fn name_of(player: Player) -> Text { players.shown_name(@names, player) }

pub fn rename(player: Player, name: Str) { @names.of(player) = name }

pub fn open_book(chosen: Book) { @book = chosen }

// A deal that could be foreseen would be no secret, so it's a fresh pick from the whole deck.
pub fn deal_hopes() {
  claim last Game.new returned fresh and @playing == fresh
  claim before Game.new(dealt) {
    last Random.below(count) returned place and count == deck.size and deck.get(place) == dealt
  }

  @playing = Game(deck[Random.below(deck.size)])
  @marked = []
  @is_story_lost = false
}

// The players change seats, so that the other one has the last word.
pub fn play_again() {
  claim deal_hopes called
  claim last Game.new returned fresh and @playing == fresh

  @names = Both { first: name_of(:second), second: name_of(:first) }
  deal_hopes()
}

pub fn leave() { @playing = none }

fn change(make: fn(edit Game)) {
  if edit @playing is some(current) { make(edit current) }
}

pub fn look(player: Player) { change(current => current.look(player)) }

pub fn hide() {
  change(current => current.hide())
  @cards_put_away += 1
}

// Either replacement is as likely as the other.
pub fn draw_another() {
  claim before Game.draw_another(_, pick) {
    last Random.below(count) returned place and count == 2 and place == pick
  }

  change(current => current.draw_another(Random.below(2)))
}

// Marking one card too many lets go of the earliest.
pub fn toggle_card(scene: Scene, needed: Int) {
  if @marked.has(scene) { return @marked.retain(other => other != scene) }
  if @marked.size == needed { _ = @marked.remove(0) }
  @marked.push(scene)
}

pub fn play_cards() {
  match replace(edit @marked, []).sorted() {
    [scene] => change(current => _ = current.choose(scene))
    [left, right] => change(current => _ = current.pass(Offer { left, right }))
    else => {}
  }
}

pub fn set_hunch(hunch: Hope?) { change(current => current.set_hunch(hunch)) }

pub fn guess(hope: Hope) { change(current => current.guess(hope)) }

pub fn turn_over() { change(current => current.turn_over()) }
