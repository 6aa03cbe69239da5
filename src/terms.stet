// The values that the whole service shares, each with the range that it's held to where it comes
// in.

pub type Name = Text where 1 <= it.char_count() <= 100
