import ./scripts { draft_of }

fn titles(draft: Draft) -> Text {
  draft.rule_pairs().map(rule_pair => "{rule_pair.left}/{rule_pair.right}").join(" ")
}

test "with everything allowed, there are 10 rule pairs and 189 pairs of setups" {
  draft = Draft {}
  expect titles(draft)
    == "entries/records replace/files replace/refuse files/refuse "
      + "keep/revoke keep/refuse revoke/refuse short/spill short/refuse spill/refuse"
  expect draft.rule_pairs().sum(rule_pair => draft.setup_pairs(rule_pair).size) == 189
}

test "a selection narrows its own choice, in whatever order it's given" {
  text = each("unlink=refuse full=short,refuse", "full=refuse,short unlink=refuse")
  expect titles(draft_of(text))
    == "entries/records replace/files replace/refuse files/refuse short/refuse"
}

test "a single setup leaves no rule pair" {
  expect draft_of("design=records rename=files unlink=keep full=spill").rule_pairs().is_empty()
}

test "a rule pair's setups differ only in its rules, with the earlier one on the left" {
  draft = draft_of("rename=refuse,replace unlink=revoke full=refuse,spill")
  pairs = draft.setup_pairs(RulePair { left: :rename(:replace), right: :rename(:refuse) })
  expect pairs.map(pair => "{pair.left}") == [
    "entries,rename=replace,unlink=revoke,full=spill",
    "entries,rename=replace,unlink=revoke,full=refuse",
    "records,rename=replace,unlink=revoke,full=spill",
    "records,rename=replace,unlink=revoke,full=refuse",
  ]
  expect pairs.all(pair => "{pair.right}" == "{pair.left}".replace("=replace", "=refuse"))
}

test "setups are ordered by design, then rename, unlink and full" {
  positions = all_setups().map(setup => {
    (Int(setup.design), Int(setup.rules.rename), Int(setup.rules.unlink), Int(setup.rules.full))
  })

  expect positions.is_sorted() and positions.size == Set.of(positions).size == 54
}
