const couple = [Person { name: "Ann", role: "" }, Person { name: "Bo", role: "" }]

test "tugs name two different characters, in either order" {
  pair = Pair { low: 0, high: 1 }
  expect read_tugs(couple, "Bo + Ann, Ann - Bo, Ann frayed Bo") == some([
    Tug { pair, pull: :closer },
    Tug { pair, pull: :apart },
    Tug { pair, pull: :settle(:frayed) },
  ])
  expect read_tugs(couple, each("Ann + Ann", "Ann + Cy", "Ann loves Bo", "Ann +", "")) is none
}

test "a paragraph that's out of step with the map is refused" {
  heading =
    each("event: Too soon | sold farewell | Ann + Bo", "hope: stays | Ann stays", "poem: No")
  expect read_tale("cast: Ann | a\n\ncast: Bo | b\n\n{heading}\nProse.") fails :paragraph(_)
}

expect read_tale("tale: Too short") fails :incomplete
