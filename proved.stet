// Laws that compare two calls. This file is only here for its proofs.
import ./fisher { Table }

// Swapping the rows, swapping the columns or turning the rows into columns gives the same two-sided
// result.
pub proof fn turning_changes_nothing(t: Table, turned: Table) {
  require turned == Table { a: t.c, b: t.d, c: t.a, d: t.b }
    or turned == Table { a: t.b, b: t.a, c: t.d, d: t.c }
    or turned == Table { a: t.a, b: t.c, c: t.b, d: t.d }

  claim if t.p_value() returns p {
    if turned.p_value() returns q { identical(p, q) }
  }
}
