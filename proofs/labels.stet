// Why no two labels are close: no two positions have the same weight in the first check, so changes
// that cancel in the second can't cancel there too.

part of labels

// The weight of a position in the weighted sum of the first `count` characters.
spec fn weight(at: Int, count: Int) -> Int {
  if count <= max(0, at) { 0 } else if count == at + 1 { 1 } else { 2 * weight(at, count - 1) }
}

spec fn agree_elsewhere(a: Characters, b: Characters, p: Int, q: Int) -> Bool {
  0 <= p < q < 15 and every at in 0..15 { at == p or at == q or a[at] == b[at] }
}

proof fn sums_differ_by(a: Characters, b: Characters, p: Int, q: Int, count: Int) {
  require agree_elsewhere(a, b, p, q), 0 <= count <= 15

  claim weighted_sum(a, count) - weighted_sum(b, count)
    == weight(p, count) * (a[p] - b[p]) + weight(q, count) * (a[q] - b[q])
  claim plain_sum(a, count) - plain_sum(b, count)
    == (if p < count { a[p] - b[p] } else { 0 }) + (if q < count { a[q] - b[q] } else { 0 })

  if count > 0 { sums_differ_by(a, b, p, q, count - 1) }
}

proof fn weights_differ(p: Int, q: Int) {
  require 0 <= p < q < 15

  claim (weight(p, 14) - weight(q, 14)).floor_mod(37) != 0
}

// 37 is prime.
proof fn no_zero_divisors(x: Int, y: Int) {
  require -37 < y < 37, (x * y).floor_mod(37) == 0

  claim x.floor_mod(37) == 0 or y == 0 by { cases y }
}

proof fn two_changes_are_caught(a: Characters, b: Characters, p: Int, q: Int) {
  require passes_checks(a), passes_checks(b), agree_elsewhere(a, b, p, q)

  claim a == b

  sums_differ_by(a, b, p, q, 14)
  sums_differ_by(a, b, p, q, 15)
  (d, e) = (Int(a[p]) - b[p], Int(a[q]) - b[q])
  (v, w) = (weight(p, 14), weight(q, 14))

  // The second check makes the two changes opposite, so the first sees one change times v - w.
  prove ((v - w) * d).floor_mod(37) == 0
  weights_differ(p, q)
  no_zero_divisors(v - w, d)
}
