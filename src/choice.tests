test "the choices and their rules are in order, and read back as they're printed" {
  everything = Choice.all.map(choice => Selection { choice, rules: choice.rules() })
  expect everything.map(selection => "{selection}") == [
    "design=entries,records",
    "rename=replace,files,refuse",
    "unlink=keep,revoke,refuse",
    "full=short,spill,refuse",
  ]
  expect everything.all(selection => Selection.read("{selection}") == selection)
}

test "a mistaken, empty or repeated rule is refused" {
  text = each(
    "",
    "full",
    "full=",
    "=short",
    "size=short",
    "full=keep",
    "full=short,",
    "full=,short",
    "full=short,spill,short",
    "full=short,unlink=keep",
  )
  expect Selection.read(text) is none
}

test "applying a rule settles its own choice, and no other" (setup: Setup, rule: Rule) {
  for choice in Choice.all {
    expected = if choice.rules().has(rule) { rule } else { choice.rule_in(setup) }
    expect choice.rule_in(rule.applied_to(setup)) == expected
  }
}
