// A setup as four choices, each settled by one rule, so that they can all be treated alike.
import ./options { Design, FullRule, RenameRule, Setup, UnlinkRule }

pub type Choice = design | rename | unlink | full
pub type Rule = design(Design) | rename(RenameRule) | unlink(UnlinkRule) | full(FullRule)

pub fn Choice.rules(self) -> List<Rule> {
  claim every rule: Rule { result.has(rule) == (rule.choice() == self) }

  match self {
    :design => Design.all.map(design => Rule.design(design))
    :rename => RenameRule.all.map(rule => Rule.rename(rule))
    :unlink => UnlinkRule.all.map(rule => Rule.unlink(rule))
    :full => FullRule.all.map(rule => Rule.full(rule))
  }
}

pub fn Choice.rule_in(self, setup: Setup) -> Rule {
  match self {
    :design => :design(setup.design)
    :rename => :rename(setup.rules.rename)
    :unlink => :unlink(setup.rules.unlink)
    :full => :full(setup.rules.full)
  }
}

pub table Rule.choice(self) -> Choice {
  :design(_) => :design
  :rename(_) => :rename
  :unlink(_) => :unlink
  :full(_)   => :full
}

// Returns the setup with this rule in place of its own for that choice.
pub fn Rule.applied_to(self, setup: Setup) -> Setup {
  claim every choice in Choice.all {
    choice.rule_in(result) == if choice == @choice() { self } else { choice.rule_in(setup) }
  }

  var changed = setup
  match self {
    :design(design) => changed.design = design
    :rename(rule) => changed.rules.rename = rule
    :unlink(rule) => changed.rules.unlink = rule
    :full(rule) => changed.rules.full = rule
  }

  changed
}

Rule is Shown {
  fn text(self) -> Text {
    match self {
      :design(design) => design.name
      :rename(rule) => rule.name
      :unlink(rule) => rule.name
      :full(rule) => rule.name
    }
  }
}

// Some of one choice's rules, written as in `full=short,spill`.
pub data Selection { choice: Choice, rules: List<Rule> }

Selection is Shown {
  fn text(self) -> Text { "{@choice.name}={@rules.map(rule => "{rule}").join(",")}" }
}

pub Selection is FromText {
  misfit = "must be a choice and some of its rules, each once, such as full=short,spill"

  fn read(text: Str) -> Selection? {
    (name, some(list)) = text.cut('=') else return none
    choice = try Choice.from_name(name)
    var rules = List<Rule>()
    for word in list.split(',') {
      rule = try choice.rules().first_where(known => "{known}" == word)
      if rules.has(rule) { return none }
      rules.push(rule)
    }

    Selection { choice, rules }
  }
}
