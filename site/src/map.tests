// The chance that a walk at random from this scene grants the hope.
fn chance(scene: Scene, hope: Hope) -> F64 {
  if is_ending(scene) {
    return if grants(scene, hope) { 1.0 } else { 0.0 }
  }

  exits(scene).sum(next => chance(next, hope)) / F64(exits(scene).size)
}

test "every scene can happen, and leaves a real pick of two unless it's an ending" {
  for scene in 0..scene_count {
    expect leads_to(opening, scene)
    expect is_ending(scene) == endings.has(scene)
    expect is_ending(scene) or Set.of(exits(scene)).size >= 3
  }
}

test "an ending answers each question once, and three endings grant each hope" {
  for ending in endings {
    expect leanings(ending).map(hope => hope.question) == [:road, :place, :heart]
  }

  for hope in Hope.all { expect endings.count(ending => grants(ending, hope)) == 3 }
}

test "an event gives each of its leanings better than one chance in three, and can lead to both" {
  for scene in 1..scene_count {
    expect leanings(scene).all(hope => chance(scene, hope) > 0.334)
    expect endings_ahead(scene).any(ending => leanings(scene).all(hope => grants(ending, hope)))
  }
}

test "two turns are for listening, and then the endings close a few at a time" {
  for turn, open in [9, 9, 9, 7, 5, 3, 1] {
    expect scenes_in(turn).all(scene => endings_ahead(scene).size == open)
  }
}

expect endings_ahead(17) == [35, 36, 37, 42, 43]
expect route_between(12, 39) == [12, 19, 29, 39]
