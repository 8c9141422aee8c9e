// Everything that can be done to a game, so that the proofs in secrecy.stet, one_chance.stet and
// hindsight.stet can each try it all. Only choosing and passing are moves, as moves.stet has them.
part of game

pub type Action =
  | look(Player)
  | hide
  | draw_another(Pick)
  | choose(Scene)
  | pass(Offer)
  | set_hunch(Hope?)
  | guess(Hope)
  | turn_over

fn Game.perform(edit self, action: Action) -> Bool {
  match action {
    :look(player) => @look(player)
    :hide => @hide()
    :draw_another(pick) => @draw_another(pick)
    :choose(scene) => return @choose(scene)
    :pass(offer) => return @pass(offer)
    :set_hunch(hunch) => @set_hunch(hunch)
    :guess(hope) => @guess(hope)
    :turn_over => @turn_over()
  }

  true
}
