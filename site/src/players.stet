pub type Player = first | second

pub table Player.other(self) -> Player {
  :first  => :second
  :second => :first
}

// One value for each player.
pub data Both<T> { first: T, second: T }

pub fn Both.of(self, player: Player) -> edit T {
  match player {
    :first => @first
    :second => @second
  }
}
