import random

type Number = Int where -(1 << max_width) < it < 1 << max_width

fn written(numbers: [Int]) -> List<u8> {
  var writer = Writer(), odds = Odds()
  for number in numbers { writer.put(edit odds, number) }
  writer.finish()
}

fn read_back(bytes: [u8], count: Int) -> List<Int> {
  var reader = Reader(bytes), odds = Odds(), numbers = List<Int>()
  for _ in 0..count { numbers.push(reader.get(edit odds)) }
  reader.finish()
  numbers
}

test "numbers read back" (numbers: List<Number>) {
  plain = numbers.map(number => Int(number))
  expect read_back(written(plain), plain.size) == plain
}

// A long run has many carries, including some through bytes of all ones.
test "a long run of numbers of every width reads back" {
  var rng = random.new(1), numbers = List<Int>()
  for _ in 0..20_000 {
    numbers.push(rng.below(1 << rng.below(max_width + 1)) * (rng.below(3) - 1))
  }

  expect read_back(written(numbers), numbers.size) == numbers
}

test "zeros are nearly free, but never cheaper than readers assume" {
  size = written(List.filled(200_000, 0)).size
  expect 200_000 / max_numbers_per_byte < size < 300
}

test "input that's too short or too long is refused" {
  bytes = written([5, -300, 0, 70_000])
  for size in 0..bytes.size { expect read_back(bytes[..size], 4) fails Damaged {} }
  expect read_back(bytes + [0], 4) fails Damaged {}
}

test "any bytes are read or refused" (bytes: List<u8>, count: u8) {
  numbers = read_back(bytes, count) catch _ { return }
  expect written(numbers) == bytes
}
