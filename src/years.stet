// The years in which a type was made, or that a phase lasted.

// Years before the common era are negative. The range takes in the oldest known pottery.
pub type Year = Int where -20_000 <= it <= 9999

// Both ends are included.
pub data Years { first: Year, last: Year } where first <= last

// Whether these are a first and a last year in order, or else are both left out.
pub fn are_in_order(first: Year?, last: Year?) -> Bool {
  match (first, last) {
    (some(from), some(to)) => from <= to
    (none, none) => true
    else => false
  }
}

// A type's years, from the two columns that hold them. It's none if the type is undated.
pub fn of(first: Year?, last: Year?) -> Years? {
  require are_in_order(first, last)
  claim result?.first == first and result?.last == last

  Years { first: try first, last: try last }
}
