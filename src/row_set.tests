// The words come from a small range, so that many rows are repeated.
test "it holds the same rows as the built-in Set, in the same order" (pairs: List<(u8, u8)>) {
  var set = RowSet.new(2), model = Set<List<u32>>()
  for (first, second) in pairs {
    row: List<u32> = [first % 8, second % 8]
    expect set.has(row) == model.has(row)
    expect set.add(row) == model.add(row)
  }

  expect List.filled_by(set.size, number => copy set.row(number)) == model.keys()
}

test "no row is lost as the table grows" {
  var set = RowSet.new(1)
  for word in u32(0)..5000 { expect set.add([word]) }
  for word in u32(0)..5000 { expect set.has([word]) and set.row(word) == [word] }
}

test "two rows with one hash are both kept" {
  var seen = Map<u64, List<u32>>(), row: List<u32> = [0, 0]
  while not seen.has(hash_of(row)) {
    seen[hash_of(row)] = row
    row = [row[0] + 1, u32(hash_of(row) >> 32)]
  }

  var set = RowSet.new(2)
  expect set.add(seen[hash_of(row)]) and not set.has(row)
  expect set.add(row) and set.size == 2
}
