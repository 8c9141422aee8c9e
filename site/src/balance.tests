// The game is meant to be won by reading each other. These tests have two simple bots play every
// deal, with and without watching each other's moves, and then guess. Neither is ever told the
// other's hope.
import random
import ./deal { Deal, deck }
import ./hopes { Hope }
import ./map { Scene }
import ./players { Both }
import ./story { Offer, Story }
import ./verdict { Verdict, judge }

// A `hedging` bot knows which hopes the deck pairs with its own, and keeps their endings open. A
// `reading` one doesn't know the deck, but learns from what the other picks.
type Habit = selfish | hedging | reading

// `suspicion` has a weight for each hope that the other player might hold.
data Bot { hope: Hope, habit: Habit, suspicion: List<F64> }

fn Bot.new(hope: Hope, habit: Habit) -> Bot {
  partners = deck.filter(dealt => dealt.hopes.first == hope).map(dealt => dealt.hopes.second)
  suspicion =
    Hope.all.map(theirs => if habit != :hedging or partners.has(theirs) { 1.0 } else { 0.0 })
  Bot { hope, habit, suspicion }
}

// How good a card looks to someone who thinks only of this hope.
fn appeal(scene: Scene, hope: Hope) -> F64 {
  left_open = F64(map.endings_ahead(scene).count(ending => map.grants(ending, hope)))
  if map.leanings(scene).has(hope) { left_open + 2.0 } else { left_open }
}

fn Bot.worth(self, scene: Scene) -> F64 {
  var worth = appeal(scene, @hope)
  if @habit == :selfish { return worth }
  for i, theirs in Hope.all {
    supposed = Deal.for_hopes(Both { first: @hope, second: theirs }) else continue
    if map.leads_to(scene, supposed.agreement) { worth += 20.0 * @suspicion[i] / @suspicion.sum() }
  }

  worth
}

fn Bot.watch(edit self, picked: [Scene], options: [Scene]) {
  if @habit != :reading { return }
  for i, theirs in Hope.all {
    if theirs.question == @hope.question { @suspicion[i] = 0.0 }
    @suspicion[i] *= picked.sum(scene => appeal(scene, theirs).exp())
      / options.sum(scene => appeal(scene, theirs).exp())
  }
}

// The likeliest of the hopes that the ending grants. The shuffle draws between ties.
fn Bot.guess(self, ending: Scene, edit rng: random.Rng) -> Hope? {
  var granted = map.leanings(ending).filter(theirs => theirs.question != @hope.question)
  rng.shuffle(edit granted)
  granted.max_by(theirs => (1e9 * @suspicion[Int(theirs)] / @suspicion.sum()).to_int_clamped())
}

fn play(dealt: Deal, habit: Habit, edit rng: random.Rng) -> Verdict {
  var bots = Both { first: Bot(dealt.hopes.first, habit), second: Bot(dealt.hopes.second, habit) }

  var told = Story()
  while not told.is_over() {
    // The shuffle breaks ties, which the bots would otherwise settle alike.
    var options = told.options()
    rng.shuffle(edit options)
    options.sort_by(scene => (-1000.0 * bots.of(told.holder).worth(scene)).to_int_clamped())
    is_choosing = told.offer is not none
    bots.of(told.holder.other()).watch(options[..if is_choosing { 1 } else { 2 }], options)
    expect if is_choosing {
      told.choose(options[0])
    } else {
      told.pass(Offer { left: options[0], right: options[1] })
    }
  }

  first = bots.first.guess(told.scene(), edit rng)
  second = bots.second.guess(told.scene(), edit rng)
  judge(told.scene(), dealt.hopes, Both { first, second })
}

// Of every hundred games, how many grant both hopes, and how many of those are won.
data Score { agreed: F64, won: F64 }

fn score(habit: Habit) -> Score {
  rounds = 20
  var rng = random.new(1), verdicts = List<Verdict>()
  for _ in 0..rounds {
    for dealt in deck { verdicts.push(play(dealt, habit, edit rng)) }
  }

  share = 100.0 / F64(verdicts.size)
  Score {
    agreed: share * F64(verdicts.count(verdict => verdict is :held_together | :lucky)),
    won: share * F64(verdicts.count(verdict => verdict == :held_together)),
  }
}

test "players who never watch each other win under a quarter of their games" {
  expect score(each(Habit.selfish, Habit.hedging)).won < 25.0
}

test "players who read each other nearly always find the agreement, and win three games in four" {
  readers = score(:reading)
  expect readers.agreed >= 90.0 and readers.won >= 75.0
}

test "reading each other finds the agreement more often than knowing the deck does" {
  expect score(:reading).agreed > score(:hedging).agreed
}
