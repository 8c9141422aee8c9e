// "How you read each other": each player's six moves, as beads on a string.
import icons { Icon }
import ../hopes { Hope }
import ../players { Both, Player }
import ../reading { Bead, Reading, Showing, string_of, sum_up }
import ../sitting { name_of }
import ./tags

pub view Strings(beads: [Bead], hopes: Both<Hope>, guesses: Both<Hope?>) {
  <section class="strings">
    <h2>"How you read each other"</h2>
    for player in Player.all {
      string = string_of(beads, player)
      is_guess_right = guesses.of(player) == hopes.of(player.other())
      <div class="string {player.name}">
        <h3 class="who">{sentence(player, sum_up(string, is_guess_right))}</h3>
        <ol>
          for bead in string { <MoveBead bead={bead}/> }
        </ol>
      </div>
    }
    <p class="aside">
      "Each bead has its player’s hunch at that move, and is ringed in gold if that was right. Its "
      "last line says what the move showed of their own hope."
    </p>
  </section>
}

fn sentence(player: Player, summary: Reading) -> Text {
  (reader, friend) = (name_of(player), name_of(player.other()))
  match summary {
    :read_from(0) => "{reader} read {friend} from the start"
    :read_from(turn) => "{reader} read {friend} from turn {turn}"
    :read_at_the_end => "{reader} read {friend} at the end"
    :let_go => "{reader} had it, and let it go"
    :never_read => "{reader} never read {friend}"
  }
}

table caption(showing: Showing) -> Str {
  :showed      => "Showed it"
  :passed_over => "Passed it over"
  :no_way      => "No way to show it"
}

view MoveBead(bead: Bead) {
  when = if bead.move.turn == 0 { "The start" } else { "Turn {bead.move.turn}" }

  <li class.right={bead.is_right}>
    if bead.hunch is some(hope) {
      <span class="glass {hope.question.name}"><Icon name={tags.icon(hope)}/></span>
    } else {
      <span class="glass"></span>
    }
    <p class="eyebrow when">"{when} · {if bead.move.is_offer { "offer" } else { "choice" }}"</p>
    <p class="held">
      if bead.hunch is some(hope) {
        "“{sitting.words.label(hope)}”, {if bead.is_right { "right" } else { "wrong" }}"
      } else {
        "No hunch"
      }
    </p>
    <p class="showing {bead.showing.name}">{caption(bead.showing)}</p>
  </li>
}
