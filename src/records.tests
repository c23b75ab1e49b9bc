fn with_file(blocks: u8) -> (Records, Node) {
  var records = Records.blank(Capacity { blocks, records: 2 })
  records.make(root, :a, :file)
  file = records.find(root, :a) else panic("it was just made")
  (records, file)
}

test "a write stops when the blocks run out, and released blocks are used again" {
  var (records, file) = with_file(2)
  expect records.append(file, 40) == 32
  expect records.make(root, :b, :directory) fails :no_space

  records.remove_name(root, :a)
  records.release(file)
  expect records.make(root, :b, :directory) succeeds
}

test "the records can run out before the blocks do" {
  var (records, _) = with_file(10)
  records.make(root, :b, :file)
  expect records.make(root, :c, :file) fails :no_space
}

test "a file can't outgrow its five block numbers" {
  var (records, file) = with_file(10)
  expect records.append(file, 255) == 80
  expect records.resize(file, 81) fails :too_large
}

test "a hole takes no blocks, and old bytes don't come back" {
  var (records, file) = with_file(1)
  expect records.append(file, 4) == 4
  records.resize(file, 1)
  records.resize(file, 80)
  expect records.contents(file) == concat(["x", List.filled(79, u8(0))])
}

test "two names share one record" {
  var (records, file) = with_file(0)
  records.link(file, root, :b)
  expect records.find(root, :b) == file and records.name_count(file) == 2

  records.remove_name(root, :a)
  expect records.find(root, :a) is none and records.name_count(file) == 1
}
