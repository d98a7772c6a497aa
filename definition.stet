// What a p-value is, in SPEC.md's words and with none of the code's shortcuts. Only claims use
// this.
part of fisher

// The tables with the same margins as this one are those that have some `shift` added to `a` and
// `d`, and taken from `b` and `c`. These are the shifts that leave no count negative.
pub spec fn Table.shifts(self) -> [Int] { range_list(-min(@a, @d), min(@b, @c) + 1) }

// The number of ways to deal out all the things so that they make the shifted table. The division
// is exact.
pub spec fn Table.arrangements(self, shift: Int) -> Int {
  opaque

  factorial(@a + @b + @c + @d) / @cell_factorials(shift)
}

// The a! b! c! d! of Fisher's formula. The larger it is, the less likely the shifted table.
pub spec fn Table.cell_factorials(self, shift: Int) -> Int {
  claim result > 0

  factorial(@a + shift) * factorial(@b - shift) * factorial(@c - shift) * factorial(@d + shift)
}

// The shifted table's arrangements if it counts toward this table's p-value, and otherwise 0.
pub spec fn Table.included(self, shift: Int, alternative: Alternative) -> Int {
  is_included = match alternative {
    :two_sided => @arrangements(shift) <= @arrangements(0)
    :greater => shift >= 0
    :less => shift <= 0
  }

  if is_included { @arrangements(shift) } else { 0 }
}

// Whether `p` is exactly the share of all the arrangements that's behind the tables that count.
pub spec fn Table.has_p_value(self, alternative: Alternative, p: Probability) -> Bool {
  p.is_fraction(
    @shifts().sum(shift => @included(shift, alternative)),
    @shifts().sum(shift => @arrangements(shift)),
  )
}
