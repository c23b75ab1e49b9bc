// The options, which either design can be run with.

// What rename does when the new name is taken.
pub type RenameRule =
  | replace  // It replaces a file with a file, or an empty directory with a directory.
  | files    // It only replaces files.
  | refuse

// What happens when the open file is about to lose its last name, to unlink or to rename.
pub type UnlinkRule =
  | keep    // The file lives on until it's closed.
  | revoke  // The file is freed at once, and its handle goes stale.
  | refuse

// What a write does when it doesn't all fit.
pub type FullRule =
  | short   // It writes what fits, and says how much that was.
  | spill   // It writes what fits, and fails.
  | refuse  // It writes nothing, and fails.

pub data Rules {
  rename: RenameRule = :replace,
  unlink: UnlinkRule = :keep,
  full: FullRule = :short,
}

// Where a file's details are kept.
pub type Design = entries | records

// One side of a comparison.
pub data Setup { design: Design, rules: Rules = Rules {} }

Setup is Shown {
  fn text(self) -> Text {
    rules = @rules
    "{@design.name},rename={rules.rename.name},unlink={rules.unlink.name},full={rules.full.name}"
  }
}

pub Setup is FromText {
  misfit = "must be entries or records, and then any of ,rename=RULE ,unlink=RULE and ,full=RULE"

  fn read(text: Str) -> Setup? {
    parts = text.split(',').list()
    var rules = Rules {}, given = Set<Text>()
    for part in parts[1..] {
      (option, some(rule)) = part.cut('=') else return none
      if not given.add(option) { return none }
      match option {
        "rename" => rules.rename = try RenameRule.from_name(rule)
        "unlink" => rules.unlink = try UnlinkRule.from_name(rule)
        "full" => rules.full = try FullRule.from_name(rule)
        else => return none
      }
    }

    Setup { design: try Design.from_name(parts[0]), rules }
  }
}
