// The page's state: who is playing, which tale, and the game so far.
import json { Json }
import storage
import ./deal { deck }
import ./game { Game, SavedGame }
import ./hopes { Hope }
import ./map { Scene }
import ./players { Both, Player }
import ./shelf { Book }
import ./story { Offer }

// What's been picked on the shared screen, but not yet played.
pub data Picks {
  cards: List<Scene> = [],
  guesses: Both<Hope?> = Both { first: none, second: none },
}

Picks is Json

data Saved {
  names: Both<Text> = Both { first: "", second: "" },
  book: Book = :tern_point,
  playing: SavedGame? = none,
  picks: Picks = Picks {},
}

Saved is Json

// Each tab keeps its own game, so one tab can never move another's. A duplicated tab gets a copy.
live store = storage.slot("sitting", Saved {}, area: :session, on.outside_change: catch_up())

pub var names = @store.value.names
pub var book = @store.value.book
pub var playing: Game? = @store.value.playing?.load()
pub var picks = @store.value.picks

pub live words = @book.tale()

task save {
  restart on @names, @book, @playing, @picks

  @store.set(Saved { names: @names, book: @book, playing: @playing?.saved(), picks: @picks })
}

// Back can wake this page after a later visit, in the same tab, has played on.
fn catch_up() {
  @names = @store.value.names
  @book = @store.value.book
  @playing = @store.value.playing?.load()
  @picks = @store.value.picks
}

pub fn name_of(player: Player) -> Text { players.shown_name(@names, player) }

pub fn rename(player: Player, name: Str) { @names.of(player) = name }

pub fn open_book(chosen: Book) { @book = chosen }

// A deal that could be foreseen would be no secret, so it's a fresh pick from the whole deck.
pub fn deal_hopes() {
  claim last Game.new returned fresh and @playing == fresh
  claim before Game.new(dealt) {
    last Random.below(count) returned place and count == deck.size and deck.get(place) == dealt
  }

  @playing = Game(deck[Random.below(deck.size)])
  @picks = Picks {}
}

// The players change seats, so that the other one has the last word.
pub fn play_again() {
  claim deal_hopes called
  claim last Game.new returned fresh and @playing == fresh

  @names = Both { first: name_of(:second), second: name_of(:first) }
  deal_hopes()
}

pub fn leave() { @playing = none }

fn change(make: fn(edit Game)) {
  if edit @playing is some(current) { make(edit current) }
}

pub fn look(player: Player) { change(current => current.look(player)) }

pub fn hide() { change(current => current.hide()) }

// Marking one card too many lets go of the earliest.
pub fn toggle_card(scene: Scene, needed: Int) {
  if @picks.cards.has(scene) { return @picks.cards.retain(other => other != scene) }
  if @picks.cards.size == needed { _ = @picks.cards.remove(0) }
  @picks.cards.push(scene)
}

pub fn play_cards() {
  match replace(edit @picks.cards, []).sorted() {
    [scene] => change(current => _ = current.choose(scene))
    [left, right] => change(current => _ = current.pass(Offer { left, right }))
    else => {}
  }
}

pub fn guess(player: Player, hope: Hope?) { @picks.guesses.of(player) = hope }

pub fn turn_over() {
  guesses = @picks.guesses
  change(current => current.turn_over(guesses))
}
