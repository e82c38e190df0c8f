// The series that logarithms and arctangents share. It gives atanh(t) if w is t^2, and atan(t) if w
// is -t^2.

part of doubledouble

// The series for (atanh(t) - t) / t^3 in powers of t^2, and the size of t^2 that it has enough
// terms for.
const odd_series: List<Pair> = [3, 5, 7, 9, 11, 13].map(n => fraction(1, n).nearest_pair())
const odd_reach = 1.53e-5

// Stands for a table's entry at `step`, plus odd_sum(t, w).
data OddSplit { step: Int, t: Pair, w: Pair }

// Returns t (1 + w/3 + w^2/5 + …), for a w up to `odd_reach` in size.
inline fn odd_sum(t: Pair, w: Pair) -> Pair {
  polynomial(w, odd_series, 3).mul_add(t.mul(w), t).normalized()
}
