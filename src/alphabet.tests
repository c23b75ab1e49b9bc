fn is_within(call: Call, name_count: NameCount) -> Bool {
  letters = Name.all[..name_count].map(name => name.name)
  sizes = if call.verb() == :truncate { ["0", "24"] } else { ["8", "40"] }
  operands = "{call}".words().map(word => Text(word))[1..]
  operands.all(word => sizes.has(word) or word.split('/').all(part => letters.has(part)))
}

test "it has just the calls over its verbs, names and sizes" (
  call: Call,
  name_count: NameCount,
  verbs: List<Verb>,
) {
  expect calls_over(name_count, verbs).count(each => each == call)
    == Int(verbs.has(call.verb()) and is_within(call, name_count))
}

test "three names make 12 paths and 437 calls" { expect calls_over(3, Verb.all).size == 437 }
