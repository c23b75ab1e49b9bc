// What a draft of a specification allows, and so which setups a survey has to compare.
import ./choice { Choice, Rule, Selection }
import ./options { Design, FullRule, RenameRule, Rules, Setup, UnlinkRule }

// A choice that has no selection allows all of its rules.
pub data Draft { selections: List<Selection> = [] }

// Two rules of one choice that a draft doesn't decide between. The earlier one is on the left.
pub data RulePair { left: Rule, right: Rule }

pub data SetupPair { left: Setup, right: Setup }

pub fn Draft.allows(self, rule: Rule) -> Bool {
  @selections.all(selection => selection.choice != rule.choice() or selection.rules.has(rule))
}

pub fn Draft.allows_setup(self, setup: Setup) -> Bool {
  Choice.all.all(choice => @allows(choice.rule_in(setup)))
}

// The rules are in the choice's own order, however they were given.
pub fn Draft.allowed(self, choice: Choice) -> Selection {
  Selection { choice, rules: choice.rules().filter(rule => @allows(rule)) }
}

pub spec fn Draft.leaves_open(self, rule_pair: RulePair) -> Bool {
  (left, right) = (rule_pair.left, rule_pair.right)
  left != right and left.choice() == right.choice() and @allows(left) and @allows(right)
}

// Both setups are allowed, and they differ only in these two rules.
pub spec fn Draft.has_pair(self, rule_pair: RulePair, pair: SetupPair) -> Bool {
  @allows_setup(pair.left) and @allows_setup(pair.right) and every choice in Choice.all {
    if choice == rule_pair.left.choice() {
      choice.rule_in(pair.left) == rule_pair.left and choice.rule_in(pair.right) == rule_pair.right
    } else {
      choice.rule_in(pair.left) == choice.rule_in(pair.right)
    }
  }
}

pub fn Draft.rule_pairs(self) -> List<RulePair> {
  claim every rule_pair in result { @leaves_open(rule_pair) }
  claim every rule_pair: RulePair {
    if @leaves_open(rule_pair) {
      result.has(rule_pair) or result.has(RulePair { left: rule_pair.right, right: rule_pair.left })
    }
  }

  all_rule_pairs.filter(rule_pair => @allows(rule_pair.left) and @allows(rule_pair.right))
}

pub fn Draft.setup_pairs(self, rule_pair: RulePair) -> List<SetupPair> {
  proved require @leaves_open(rule_pair)
  claim every pair: SetupPair { result.has(pair) == @has_pair(rule_pair, pair) }

  all_setups()
    .filter(left => @allows_setup(left) and rule_pair.left.choice().rule_in(left) == rule_pair.left)
    .map(left => SetupPair { left, right: rule_pair.right.applied_to(left) })
}

const all_rule_pairs = Choice.all.flat_map(choice => rule_pairs_among(choice.rules()))

fn rule_pairs_among(rules: [Rule]) -> List<RulePair> {
  var rule_pairs = List<RulePair>()
  for at, left in rules {
    rule_pairs += rules[at + 1..].map(right => RulePair { left, right })
  }

  rule_pairs
}

// This order decides which of two equally short examples a survey lists.
fn all_setups() -> List<Setup> {
  claim every setup: Setup { result.has(setup) }

  all_rules = RenameRule.all.flat_map(rename => {
    UnlinkRule.all.flat_map(unlink => FullRule.all.map(full => Rules { rename, unlink, full }))
  })

  Design.all.flat_map(design => all_rules.map(rules => Setup { design, rules }))
}
