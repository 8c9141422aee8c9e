// The page's state: who is playing, which tale, and the game so far.
import ./deal { all_deals }
import ./game { Game }
import ./map { Scene }
import ./players { Both, Player }
import ./shelf { Book }
import ./story { Offer }

pub var names: Both<Text> = Both { first: "", second: "" }
pub var book = Book.tern_point
pub var playing: Game? = none

pub live words = @book.tale()

pub fn name_of(player: Player) -> Text { players.shown_name(@names, player) }

pub fn rename(player: Player, name: Str) { @names.of(player) = name }

pub fn deal_hopes() {
  deals = all_deals()
  @playing = Game(deals[Random.below(deals.size)])
}

fn change(make: fn(edit Game)) {
  if edit @playing is some(current) { make(edit current) }
}

pub fn look(player: Player) { change(current => current.look(player)) }

pub fn hide() { change(current => current.hide()) }

pub fn choose(scene: Scene) { change(current => _ = current.choose(scene)) }

pub fn pass(offer: Offer) { change(current => _ = current.pass(offer)) }
