// What a draft of a specification allows, and so which setups a survey has to compare.
import ./choice { Choice, Rule, Selection }
import ./options { Design, FullRule, RenameRule, Rules, Setup, UnlinkRule }

// A choice that has no selection allows all of its rules.
pub data Draft { selections: List<Selection> = [] }

// Two rules of one choice that a draft doesn't decide between. The earlier one is on the left.
pub data Question { left: Rule, right: Rule }

pub data SetupPair { left: Setup, right: Setup }

pub fn Draft.allows(self, rule: Rule) -> Bool {
  @selections.all(selection => selection.choice != rule.choice() or selection.rules.has(rule))
}

pub fn Draft.allows_setup(self, setup: Setup) -> Bool {
  Choice.all.all(choice => @allows(choice.rule_in(setup)))
}

// The rules are in the choice's own order, however they were given.
pub fn Draft.allowed(self, choice: Choice) -> Selection {
  Selection { choice, rules: choice.rules().filter(rule => @allows(rule)) }
}

pub spec fn Draft.leaves_open(self, question: Question) -> Bool {
  (left, right) = (question.left, question.right)
  left != right and left.choice() == right.choice() and @allows(left) and @allows(right)
}

// Both setups are allowed, and they differ only in the question's rules.
pub spec fn Draft.has_pair(self, question: Question, pair: SetupPair) -> Bool {
  @allows_setup(pair.left) and @allows_setup(pair.right) and every choice in Choice.all {
    if choice == question.left.choice() {
      choice.rule_in(pair.left) == question.left and choice.rule_in(pair.right) == question.right
    } else {
      choice.rule_in(pair.left) == choice.rule_in(pair.right)
    }
  }
}

pub fn Draft.questions(self) -> List<Question> {
  claim every question in result { @leaves_open(question) }
  claim every question: Question {
    if @leaves_open(question) {
      result.has(question) or result.has(Question { left: question.right, right: question.left })
    }
  }

  all_questions.filter(question => @allows(question.left) and @allows(question.right))
}

pub fn Draft.pairs(self, question: Question) -> List<SetupPair> {
  proved require @leaves_open(question)
  claim every pair: SetupPair { result.has(pair) == @has_pair(question, pair) }

  all_setups()
    .filter(left => @allows_setup(left) and question.left.choice().rule_in(left) == question.left)
    .map(left => SetupPair { left, right: question.right.applied_to(left) })
}

const all_questions = Choice.all.flat_map(choice => questions_among(choice.rules()))

fn questions_among(rules: [Rule]) -> List<Question> {
  var questions = List<Question>()
  for at, left in rules {
    questions += rules[at + 1..].map(right => Question { left, right })
  }

  questions
}

// This order decides which of two equally short examples a survey lists.
fn all_setups() -> List<Setup> {
  claim every setup: Setup { result.has(setup) }

  all_rules = RenameRule.all.flat_map(rename => {
    UnlinkRule.all.flat_map(unlink => FullRule.all.map(full => Rules { rename, unlink, full }))
  })

  Design.all.flat_map(design => all_rules.map(rules => Setup { design, rules }))
}
