test "a turn is a choice and then an offer, and neither can be made twice" {
  var story = Story()
  expect not story.choose(1)
  expect story.pass(Offer { left: 1, right: 3 }) and story.holder == :first
  expect not story.pass(Offer { left: 1, right: 2 })
  expect not story.choose(2)
  expect story.choose(3) and story.holder == :first
  expect not story.choose(3)
  expect story.pass(Offer { left: 6, right: 9 }) and story.holder == :second
  expect story.path() == [0, 3]
}

test "an offer is two different ways on from here" {
  var story = Story()
  expect not story.pass(Offer { left: 1, right: 1 })
  expect not story.pass(Offer { left: 1, right: 5 })
}

test "a story is over after three turns each" {
  var story = Story()
  while not story.is_over() {
    ways = exits(story.scene())
    expect story.pass(Offer { left: ways[0], right: ways[1] }) and story.choose(ways[1])
  }

  expect story.path() == [0, 2, 6, 12, 19, 28, 37]
  expect story.turns.map(turn => turn.player) == [:first, :second, :first, :second, :first, :second]
  expect not story.pass(Offer { left: 36, right: 38 })
}
