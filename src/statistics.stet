// Estimates from a sample of a long list.

const sample_size = 4096

// Returns positions that are spread evenly through a list of this size.
pub fn spread(size: Size, max_count: Size = sample_size) -> List<Int> {
  count = min(size, max_count)
  List.filled_by(count, at => at * size / count)
}

pub fn percentile(values: [F64], percent: Int) -> F64 {
  require not values.is_empty(), 0 <= percent < 100

  values.sorted_by(value => value)[values.size * percent / 100]
}

expect spread(3) == [0, 1, 2] and spread(3 * sample_size)[5] == 15
expect percentile([9.0, 1.0, 4.0], 50) == 4.0 and percentile([9.0, 1.0, 4.0], 99) == 9.0
