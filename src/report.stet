// The text that the command prints.
import ./pair { Step }

const call_width = 18

// Returns a line for a step, with one answer if the sides agree, and otherwise both.
pub fn step_line(step: Step) -> Text {
  answers = if step.is_agreed() { "{step.left}" } else { "left: {step.left} | right: {step.right}" }
  "{"{step.call}".pad_end(call_width)}{answers}\n"
}
