test "a printed setup reads back as itself" (setup: Setup) { expect Setup.read("{setup}") == setup }

test "an option that's left out has its default" {
  expect Setup.read("records,full=spill")
    == Setup { design: :records, rules: Rules { full: :spill } }
}

test "a mistaken or repeated option is refused" {
  text = each("", "fat", "entries,", "entries,full", "entries,full=keep", "entries,size=1")
  expect Setup.read(text) is none
  expect Setup.read("entries,full=short,full=spill") is none
}
