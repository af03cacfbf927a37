// How one item stands to another.
pub type Comparison = less | greater | equal | incomparable

// Makes a Comparison of `a` with `b` from a test such as "fits inside" or "is a subset of", tried
// both ways: whether `a` is at most `b`, and whether `a` is at least `b`.
pub table Comparison.of(is_at_most: Bool, is_at_least: Bool) -> Comparison {
  true  | true  => :equal
  true  | false => :less
  false | true  => :greater
  false | false => :incomparable
}
