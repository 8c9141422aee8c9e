import ./hopes { Hope }
import ./map { Scene, endings, grants }
import ./players { Both }

pub fn grants_both(scene: Scene, hopes: Both<Hope>) -> Bool {
  grants(scene, hopes.first) and grants(scene, hopes.second)
}

// Two hopes, and their agreement: the one ending that grants them both.
pub type Deal { pub readonly hopes: Both<Hope>, pub readonly agreement: Scene }
  claim @hopes.first != @hopes.second
  claim grants(@agreement, @hopes.first) and grants(@agreement, @hopes.second)
  claim every scene: Scene {
    if grants_both(scene, @hopes) { scene == @agreement }
  }

// Two answers to the same question can't both come true, so they make no deal. Any other two do.
pub fn Deal.for_hopes(hopes: Both<Hope>) -> Deal? {
  claim (result is none) == (hopes.first.question == hopes.second.question)
  claim if result is some(deal) { deal.hopes == hopes }

  if hopes.first == hopes.second { return none }
  Deal { hopes, agreement: try endings.first_where(ending => grants_both(ending, hopes)) }
}

pub fn all_deals() -> List<Deal> {
  Hope.all.flat_map(first => Hope.all.filter_map(second => Deal.for_hopes(Both { first, second })))
}

expect all_deals().size == 54
expect Deal.for_hopes(Both { first: :leaves, second: :kept })?.agreement == 35
expect Deal.for_hopes(Both { first: :leaves, second: :stays }) is none
