// Lemmas about a charge that's added up one second at a time, whatever gives each second's rate.

pub proof fn adds_up(rate_at: fn(Int) -> Int, from: Int, middle: Int, to: Int) {
  require from <= middle <= to
  claim range_list(from, to).sum(rate_at)
    == range_list(from, middle).sum(rate_at) + range_list(middle, to).sum(rate_at)
}

pub proof fn steady(rate_at: fn(Int) -> Int, from: Int, to: Int, rate: Int) {
  require from <= to, every time in from..to { rate_at(time) == rate }
  claim range_list(from, to).sum(rate_at) == rate * (to - from)

  sum_bounds(range_list(from, to), rate_at, rate, rate)
}
