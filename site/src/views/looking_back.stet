// The review: when both hopes were last in reach, and the story that was nearly told.
import ../deal { Deal }
import ../hopes { Hope }
import ../reading { Bead, Evidence, evidence_before }
import ../review { Miss, last_open_turn, nearest_miss }
import ../sitting { name_of }
import ../story { Story }
import ./cradle { Cradle }
import ./story_map { Agreement, MissedRoute, StoryMap, TurnMarker }
import ./tags { HopeTag, Leanings }

pub view LookingBack(told: Story, dealt: Deal, beads: [Bead]) {
  last_turn = last_open_turn(told, dealt)
  missed = nearest_miss(told, dealt)

  <section class="review">
    <figure>
      <StoryMap told={told} lit={[told.scene(), dealt.agreement]}>
        if missed is some(miss) { <MissedRoute route={miss.route}/> }
        <Agreement scene={dealt.agreement}/>
        for i, turn in told.turns key i {
          <TurnMarker turn={turn} number={i + 1} is_ringed={i + 1 == last_turn}/>
        }
      </StoryMap>
      <div class="key">
        for hope in Hope.all { <HopeTag hope={hope}/> }
      </div>
      <figcaption class="aside">
        "Your story is the red string. Gold marks turn {last_turn}, and the "
        if missed is none {
          "ending that you both wanted."
        } else {
          "way to the ending that you both wanted."
        }
      </figcaption>
    </figure>
    <div class="account">
      if missed is some(miss) {
        losing = beads[miss.losing_move(told)]
        <h2>"Turn {last_turn} was the last when both hopes could still come true"</h2>
        <p class="prose cause">{slip(told, miss, losing)}</p>
        <p class="prose misreading">{misreading(beads, losing)}</p>
        <NearlyTold miss={miss} dealt={dealt}/>
      } else {
        <h2>"Both hopes stayed in reach right up to turn {last_turn}"</h2>
        <p class="prose cause">
          "You never once let go. Of the nine endings, only "
          "“{sitting.words.title_of(dealt.agreement)}” grants both hopes, and no agreement was missed."
        </p>
        <Cradle words={sitting.words} path={told.path()}/>
      }
    </div>
  </section>
}

// The move that put the agreement out of reach.
fn slip(told: Story, miss: Miss, losing: Bead) -> Text {
  turn = told.turns[miss.turns_kept]
  chosen = sitting.words.title_of(turn.chosen)
  refused = sitting.words.title_of(turn.refused())
  deed = if losing.move.is_offer {
    "offered “{chosen}” and “{refused}”, and held back “{sitting.words.title_of(miss.turning())}”"
  } else {
    "chose “{chosen}” over “{refused}”"
  }

  "{name_of(losing.move.player)} {deed}, which could have given you both what you hoped for."
}

// What the player who made that move suspected, and how much they had to go on.
fn misreading(beads: [Bead], losing: Bead) -> Text {
  (name, friend) = (name_of(losing.move.player), name_of(losing.move.player.other()))
  hunch = match losing.hunch {
    none => "{name} had no hunch."
    some(_) if losing.is_right => "{name}’s hunch was right."
    some(hope) => "{name}’s hunch was “{sitting.words.label(hope)}”, which was wrong."
  }

  Evidence { shown, moves } = evidence_before(beads, losing.number)
  "{hunch} {friend}’s hope had shown in {shown} of {moves} moves."
}

view NearlyTold(miss: Miss, dealt: Deal) {
  <div class="nearly">
    <p class="eyebrow">"The nearest missed agreement"</p>
    <ol start={miss.turns_kept + 1}>
      for scene in miss.route[1..] {
        <li>{sitting.words.title_of(scene)}</li>
      }
    </ol>
    <p class="prose">{sitting.words.events[dealt.agreement].text}</p>
    <Leanings scene={dealt.agreement}/>
  </div>
}
