// The relationships between a tale's four characters, which the page draws as string.

pub type Character = Int where 0 <= it < 4

pub type Bond = frayed | slack | steady | close | knotted

pub table Bond.tighter(self) -> Bond {
  :frayed            => :slack
  :slack             => :steady
  :steady            => :close
  :close or :knotted => :knotted
}

pub table Bond.looser(self) -> Bond {
  :knotted          => :close
  :close            => :steady
  :steady           => :slack
  :slack or :frayed => :frayed
}

pub data Pair { low: Character, high: Character } where low < high

pub const pairs: List<Pair> = [
  Pair { low: 0, high: 1 },
  Pair { low: 0, high: 2 },
  Pair { low: 0, high: 3 },
  Pair { low: 1, high: 2 },
  Pair { low: 1, high: 3 },
  Pair { low: 2, high: 3 },
]

// An ending settles a bond outright, so that a wedding is a knot however the couple got there.
pub type Pull = closer | apart | settle(Bond)

pub data Tug { pair: Pair, pull: Pull }

// Every bond starts out steady.
pub fn bond_after(tugs: [Tug], pair: Pair) -> Bond {
  var bond = Bond.steady
  for tug in tugs {
    if tug.pair != pair { continue }
    bond = match tug.pull {
      :closer => bond.tighter()
      :apart => bond.looser()
      :settle(settled) => settled
    }
  }

  bond
}

test "a bond follows its own tugs in order, and can't go past a knot" {
  closer = Tug { pair: pairs[0], pull: :closer }
  apart = Tug { pair: pairs[0], pull: :apart }
  expect bond_after([closer, closer, closer, apart], pairs[0]) == :close
  expect bond_after([apart, apart, apart], pairs[0]) == :frayed
  expect bond_after([apart, Tug { pair: pairs[0], pull: :settle(:knotted) }], pairs[0]) == :knotted
  expect bond_after([closer], pairs[1]) == :steady
}
