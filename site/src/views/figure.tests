fn corner(x: Str, y: Str) -> Int {
  (if x.starts_with("-") { 0 } else { 1 }) + (if y.starts_with("-") { 0 } else { 2 })
}

test "every strand runs between the corners of its own two characters" {
  pair = bonds.pairs[each(0..6)]
  for strand in strands(pair, Bond.all[each(0..5)]) {
    parts = strand.words().list()
    expect (corner(parts[1], parts[2]), corner(parts[6], parts[7]))
      == (Int(pair.low), Int(pair.high))
  }
}
