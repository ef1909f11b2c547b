// The two folders, in the order that the command line names them.

pub type Side = left | right

pub table Side.other(self) -> Side {
  :left  => :right
  :right => :left
}

claim every side: Side { side.other() != side }

// One value for each side.
pub data Both<T> { left: T, right: T }

pub fn Both.on(self, side: Side) -> edit T {
  match side {
    :left => @left
    :right => @right
  }
}

pub fn both<T: Owned, E>(make: fn(Side) -> T fails E) -> Both<T> {
  Both { left: make(:left), right: make(:right) }
}
