// The two callers of a session. A side also stands for the direction in which that caller sends.
pub type Side = opener | joiner

pub table Side.other(self) -> Side {
  :opener => :joiner
  :joiner => :opener
}

// One value for each side.
pub data Both<T> { opener: T, joiner: T }

pub fn Both.of(self, side: Side) -> edit T {
  match side {
    :opener => @opener
    :joiner => @joiner
  }
}
