// The calls that can be made on a volume, and how they're written.

pub table Name | letter: u8 {
  a            | 'a'
  b            | 'b'
  c            | 'c'
  d            | 'd'
}

// A name in the root, such as `a`, or in a directory of the root, such as `a/b`.
pub data FilePath { parent: Name? = none, name: Name }

pub type ByteCount = u8

// `read`, `write` and `close` act on the one file that's open.
pub type Call =
  | create(FilePath)
  | mkdir(FilePath)
  | unlink(FilePath)
  | rmdir(FilePath)
  | rename(from: FilePath, to: FilePath)
  | link(from: FilePath, to: FilePath)
  | append(FilePath, ByteCount)
  | truncate(FilePath, ByteCount)
  | stat(FilePath)
  | cat(FilePath)
  | list(FilePath?)  // Without a path, it lists the root.
  | open(FilePath)
  | read
  | write(ByteCount)
  | close

// A call without its operands.
pub type Verb =
  | create
  | mkdir
  | unlink
  | rmdir
  | rename
  | link
  | append
  | truncate
  | stat
  | cat
  | list
  | open
  | read
  | write
  | close

pub table Call.verb(self) -> Verb {
  :create(_)      => :create
  :mkdir(_)       => :mkdir
  :unlink(_)      => :unlink
  :rmdir(_)       => :rmdir
  :rename(_, _)   => :rename
  :link(_, _)     => :link
  :append(_, _)   => :append
  :truncate(_, _) => :truncate
  :stat(_)        => :stat
  :cat(_)         => :cat
  :list(_)        => :list
  :open(_)        => :open
  :read           => :read
  :write(_)       => :write
  :close          => :close
}

pub fn FilePath.is_inside(self, directory: FilePath) -> Bool {
  directory.parent is none and @parent == directory.name
}

FilePath is Shown {
  fn text(self) -> Text {
    if @parent is some(parent) { "{parent.name}/{@name.name}" } else { @name.name }
  }
}

Call is Shown {
  fn text(self) -> Text {
    verb = @verb().name
    match self {
      :create(path) | :mkdir(path) | :unlink(path) | :rmdir(path) => "{verb} {path}"
      :stat(path) | :cat(path) | :open(path) | :list(some(path)) => "{verb} {path}"
      :rename(from, to) | :link(from, to) => "{verb} {from} {to}"
      :append(path, size) | :truncate(path, size) => "{verb} {path} {size}"
      :write(size) => "{verb} {size}"
      :list(none) | :read | :close => verb
    }
  }
}

pub Call is FromText {
  misfit = "must be a call in quotes, such as 'rename a b/c'"

  fn read(text: Str) -> Call? { Call.parse(text) }
}

// Reads a call as it's printed.
pub fn Call.parse(text: Str) -> Call? {
  match text.words().list() {
    ["create", path] => :create(try parse_path(path))
    ["mkdir", path] => :mkdir(try parse_path(path))
    ["unlink", path] => :unlink(try parse_path(path))
    ["rmdir", path] => :rmdir(try parse_path(path))
    ["rename", from, to] => :rename(try parse_path(from), try parse_path(to))
    ["link", from, to] => :link(try parse_path(from), try parse_path(to))
    ["append", path, size] => :append(try parse_path(path), try parse_size(size))
    ["truncate", path, size] => :truncate(try parse_path(path), try parse_size(size))
    ["stat", path] => :stat(try parse_path(path))
    ["cat", path] => :cat(try parse_path(path))
    ["list"] => :list(none)
    ["list", path] => :list(try parse_path(path))
    ["open", path] => :open(try parse_path(path))
    ["read"] => :read
    ["write", size] => :write(try parse_size(size))
    ["close"] => :close
    else => none
  }
}

fn parse_path(text: Str) -> FilePath? {
  (first, rest) = text.cut('/')
  outer = try Name.from_name(first)
  inner = rest else return FilePath { name: outer }
  FilePath { parent: outer, name: try Name.from_name(inner) }
}

fn parse_size(text: Str) -> ByteCount? { ByteCount.of(try text.parse_digits(10)) }
