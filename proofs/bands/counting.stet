// Bounds on how many values in any list pass a test.

part of bands

proof fn run_is_counted<T: Exact>(values: [T], first: Int, last: Int, passes: fn(T) -> Bool) {
  require 0 <= first <= last < values.size, every at in first..=last { passes(values[at]) }

  claim values.count(passes) > last - first
}

proof fn count_is_within_span<T: Exact>(values: [T], first: Int, last: Int, passes: fn(T) -> Bool) {
  require 0 <= first <= last < values.size
  require every at, value in values {
    if passes(value) { first <= at <= last }
  }

  claim values.count(passes) <= last - first + 1
}
