// A call as a specification would speak of it, without its names and sizes.
import ./call { Verb }

pub table Operand      | phrase: Str {
  bad_path             | "a path that leads nowhere"
  new_name             | "a new name"
  file                 | "a file"
  open_file            | "an open file"
  directory            | "a directory"
  empty_directory      | "an empty directory"
  directory_with_names | "a directory that isn't empty"
  itself               | "itself"
}

// Only rename and link have a target.
pub data Situation { verb: Verb, subject: Operand, target: Operand? = none }

Situation is Shown {
  fn text(self) -> Text {
    target = @target else return "{@verb.name} on {@subject.phrase}"
    "{@verb.name} from {@subject.phrase} to {target.phrase}"
  }
}
