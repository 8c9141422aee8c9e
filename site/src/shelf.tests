import ./bonds { Bond, Pair }
import ./map

test "no two events of a tale share a title, and each fits on a card" {
  events = Book.all[each(0..Book.all.size)].tale().events
  expect Set.of(events.map(event => event.title)).size == map.scene_count
  expect events[1..].all(event => 40 <= event.text.char_count() <= 220)
}

test "every ending leaves the old pair's string as its words say" {
  words = Book.all[each(0..Book.all.size)].tale()
  for ending in map.endings {
    expected: Bond = match map.leanings(ending)[2] {
      :love => :knotted
      :friendship => :close
      else => :frayed
    }

    expect words.bond(Pair { low: 2, high: 3 }, map.route_between(map.opening, ending)) == expected
  }
}
