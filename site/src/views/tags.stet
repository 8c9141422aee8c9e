// How a hope is marked, wherever it appears: a color for its question, and an icon of its own.
import icons { Icon }
import ../hopes { Hope }
import ../map { Scene }
import ../sitting

pub table icon(hope: Hope) -> icons.Drawing {
  :leaves     => icons.send
  :stays      => icons.anchor
  :returns    => icons.undo_2
  :kept       => icons.key_round
  :sold       => icons.tag
  :shared     => icons.users
  :love       => icons.heart
  :friendship => icons.coffee
  :farewell   => icons.scissors
}

pub view HopeTag(hope: Hope) {
  <span class="hope-tag {hope.question.name}">
    <Icon name={icon(hope)}/>{sitting.words.label(hope)}
  </span>
}

pub view Leanings(scene: Scene) {
  <span class="leanings">
    for hope in map.leanings(scene) {
      <HopeTag hope={hope}/>
    }
  </span>
}

// An ending's three hopes, as they are on the map.
pub view Icons(scene: Scene) {
  labels = map.leanings(scene).map(hope => sitting.words.label(hope))

  <span class="icons" role="img" aria-label={labels.join(", ")}>
    for hope in map.leanings(scene) {
      <span class="{hope.question.name} {hope.name}"><Icon name={icon(hope)}/></span>
    }
  </span>
}
