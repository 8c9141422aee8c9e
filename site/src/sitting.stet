// The page's state: who is playing, which tale, and the game so far.
import ./deal { deck }
import ./game { Game }
import ./hopes { Hope }
import ./map { Scene }
import ./players { Both, Player }
import ./shelf { Book }
import ./story { Offer }
import ./tab_storage

var now = tab_storage.load()

// This outlasts the refused save, which is written over at once.
pub var is_story_lost = tab_storage.is_refused

pub live names = @now.names
pub live book = @now.book
pub live playing = @now.playing
pub live marked = @now.marked
pub live words = @book.tale()

// Tasks run in the order that they're written, so a page that wakes catches up before it saves.
task catch_up {
  restart on tab_storage.outside_changes

  @now = tab_storage.load()
  @is_story_lost = tab_storage.is_refused
}

task save {
  restart on @now, tab_storage.is_refused

  tab_storage.save(@now)
}

pub fn name_of(player: Player) -> Text { players.shown_name(@names, player) }

pub fn rename(player: Player, name: Str) { @now.names.of(player) = name }

pub fn open_book(chosen: Book) { @now.book = chosen }

// A deal that could be foreseen would be no secret, so it's a fresh pick from the whole deck.
pub fn deal_hopes() {
  claim last Game.new returned fresh and @now.playing == fresh
  claim before Game.new(dealt) {
    last Random.below(count) returned place and count == deck.size and deck.get(place) == dealt
  }

  @now.playing = Game(deck[Random.below(deck.size)])
  @now.marked = []
  @is_story_lost = false
}

// The players change seats, so that the other one has the last word.
pub fn play_again() {
  claim deal_hopes called
  claim last Game.new returned fresh and @now.playing == fresh

  @now.names = Both { first: name_of(:second), second: name_of(:first) }
  deal_hopes()
}

pub fn leave() { @now.playing = none }

fn change(make: fn(edit Game)) {
  if edit @now.playing is some(current) { make(edit current) }
}

pub fn look(player: Player) { change(current => current.look(player)) }

pub fn hide() {
  change(current => current.hide())
  @now.cards_put_away += 1
}

// Either replacement is as likely as the other.
pub fn draw_another() {
  claim before Game.draw_another(_, pick) {
    last Random.below(count) returned place and count == 2 and place == pick
  }

  change(current => current.draw_another(Random.below(2)))
}

// Marking one event too many lets go of the earliest.
pub fn toggle_mark(scene: Scene, needed: Int) {
  if @now.marked.has(scene) { return @now.marked.retain(other => other != scene) }
  if @now.marked.size == needed { _ = @now.marked.remove(0) }
  @now.marked.push(scene)
}

pub fn make_move() {
  match replace(edit @now.marked, []).sorted() {
    [scene] => change(current => _ = current.choose(scene))
    [left, right] => change(current => _ = current.pass(Offer { left, right }))
    else => {}
  }
}

pub fn set_hunch(hunch: Hope?) { change(current => current.set_hunch(hunch)) }

pub fn guess(hope: Hope) { change(current => current.guess(hope)) }

pub fn turn_over() { change(current => current.turn_over()) }
