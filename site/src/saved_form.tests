import ./steps { Screen, saved_at }

test "a save that's cut short anywhere is known to be unreadable" {
  whole = saved_at(Screen.all[each(0..Screen.all.size)])
  expect from_text(whole) is some(saved) and saved.unread is none
  for size in 0..whole.size {
    expect from_text(whole.first_bytes(size)) is some(cut) and cut.unread is not none
  }
}
