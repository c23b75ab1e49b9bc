// What a draft of a specification allows, and so which setups a survey has to compare.
import ./choice { Choice, Rule, Selection }
import ./options { Design, FullRule, RenameRule, Rules, Setup, UnlinkRule }

// A choice that has no selection allows all of its rules.
pub data Draft { selections: List<Selection> = [] }

// Two rules of one choice that a draft doesn't decide between. The earlier one is on the left.
pub data Question { left: Rule, right: Rule }

pub data SetupPair { left: Setup, right: Setup }

pub fn Draft.allows(self, rule: Rule) -> Bool {
  @selections.all(selection => selection.choice != rule.choice() or selection.rules.has(rule))
}

pub fn Draft.allows_setup(self, setup: Setup) -> Bool {
  Choice.all.all(choice => @allows(choice.rule_in(setup)))
}

// The rules are in the choice's own order, however they were given.
pub fn Draft.allowed(self, choice: Choice) -> Selection {
  Selection { choice, rules: choice.rules().filter(rule => @allows(rule)) }
}

pub fn Draft.questions(self) -> List<Question> {
  Choice.all.flat_map(choice => questions_among(@allowed(choice).rules))
}

fn questions_among(rules: [Rule]) -> List<Question> {
  var questions = List<Question>()
  for at, left in rules {
    questions += rules[at + 1..].map(right => Question { left, right })
  }

  questions
}

// Returns the pairs of allowed setups that differ only in the question's rules.
pub fn Draft.pairs(self, question: Question) -> List<SetupPair> {
  all_setups()
    .filter(left => @allows_setup(left) and question.left.choice().rule_in(left) == question.left)
    .map(left => SetupPair { left, right: question.right.applied_to(left) })
}

// This order decides which of two equally short examples a survey lists.
fn all_setups() -> List<Setup> {
  all_rules = RenameRule.all.flat_map(rename => {
    UnlinkRule.all.flat_map(unlink => FullRule.all.map(full => Rules { rename, unlink, full }))
  })

  Design.all.flat_map(design => all_rules.map(rules => Setup { design, rules }))
}
