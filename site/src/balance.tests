// The game is meant to be won by reading each other. These tests have two simple bots play every
// deal, with and without watching each other's moves. Neither is ever told the other's hope.
import random
import ./deal { Deal, deck }
import ./hopes { Hope }
import ./map { Scene }
import ./players { Both }
import ./story { Offer, Story }

// `suspicion` has a weight for each hope that the other player might hold.
data Bot { hope: Hope, is_reading: Bool, suspicion: List<F64> = List.filled(9, 1.0) }

// How good a card looks to someone who thinks only of this hope.
fn appeal(scene: Scene, hope: Hope) -> F64 {
  left_open = F64(map.endings_ahead(scene).count(ending => map.grants(ending, hope)))
  if map.leanings(scene).has(hope) { left_open + 2.0 } else { left_open }
}

fn Bot.worth(self, scene: Scene) -> F64 {
  var worth = appeal(scene, @hope)
  if not @is_reading { return worth }
  for i, theirs in Hope.all {
    supposed = Deal.for_hopes(Both { first: @hope, second: theirs }) else continue
    if map.leads_to(scene, supposed.agreement) { worth += 20.0 * @suspicion[i] / @suspicion.sum() }
  }

  worth
}

fn Bot.watch(edit self, picked: [Scene], options: [Scene]) {
  for i, theirs in Hope.all {
    if theirs.question == @hope.question { @suspicion[i] = 0.0 }
    @suspicion[i] *= picked.sum(scene => appeal(scene, theirs).exp())
      / options.sum(scene => appeal(scene, theirs).exp())
  }
}

fn is_won(dealt: Deal, is_reading: Bool, edit rng: random.Rng) -> Bool {
  var bots = Both {
    first: Bot { hope: dealt.hopes.first, is_reading },
    second: Bot { hope: dealt.hopes.second, is_reading },
  }

  var told = Story()
  while not told.is_over() {
    // The shuffle breaks ties, which the bots would otherwise settle alike.
    var options = told.options()
    rng.shuffle(edit options)
    options.sort_by(scene => (-1000.0 * bots.of(told.holder).worth(scene)).to_int_clamped())
    is_choosing = told.offer is not none
    bots.of(told.holder.other()).watch(options[..if is_choosing { 1 } else { 2 }], options)
    expect if is_choosing {
      told.choose(options[0])
    } else {
      told.pass(Offer { left: options[0], right: options[1] })
    }
  }

  told.scene() == dealt.agreement
}

fn percent_won(is_reading: Bool) -> Int {
  rounds = 5
  var rng = random.new(1), won = 0
  for _ in 0..rounds {
    for dealt in deck() {
      if is_won(dealt, is_reading, edit rng) { won += 1 }
    }
  }

  100 * won / (rounds * deck().size)
}

test "players who ignore each other usually miss the agreement" { expect percent_won(false) < 50 }

test "players who read each other nearly always find it" { expect percent_won(true) >= 90 }
