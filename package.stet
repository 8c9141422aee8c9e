stet 56 sha384:658c0ceddce032c2ec93ad0d6c2df790ca35b82e3f3ce2910de0543e517042ed50e513aa28f6096ac7d51be6bb79e9c1

// The sites that the page may load from or send to. It checks each address against this as it runs (stet doc NEEDS, Pages).
limits site
  may connect to self

  // A view that could save a game, make one, or play on a copy of one would have both hopes. So it
  // can only ask these things, and a method that's added later is closed to it too.
  only site/src/sitting, site/src/saved_form may use site/src/game.stet except site/src/game.Game.stage, site/src/game.Game.private_hope, site/src/game.Game.private_put_back, site/src/game.Game.revealed_deal, site/src/game.Game.yet_to_guess, site/src/game.Game.private_guess, site/src/game.Game.revealed_guesses, site/src/game.Game.private_hunch, site/src/game.Game.revealed_hunches
  // The saved game has both hopes, so each step on the way to it is open to just the next.
  only site/src/tab_storage may use Storage, site/src/saved_form.stet
  only site/src/sitting may use site/src/tab_storage.stet except site/src/tab_storage.keep_vacated_note, site/src/tab_storage.vacated_note
  only site/src/stray may use site/src/tab_storage.keep_vacated_note, site/src/tab_storage.vacated_note
  // A hope, a hunch or a guess is shown in one place, behind the warning to look away.
  only site/src/views/secrets may use site/src/game.Game.private_hope, site/src/game.Game.private_put_back, site/src/game.Game.private_guess, site/src/game.Game.private_hunch, site/src/sitting.look, site/src/sitting.draw_another, site/src/sitting.set_hunch, site/src/sitting.guess

ui site/
