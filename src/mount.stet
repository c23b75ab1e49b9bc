// Carries out calls on a file system of either design. This is where paths are followed, the open
// file is tracked and the options apply.
import ./answer { Answer }
import ./call { ByteCount, Call, FilePath, Name }
import ./file_system { FileSystem, Kind, Node, Refusal, root }
import ./options { Rules }
import ./situation { Operand, Situation }

pub type Handle = closed | stale | open(Node)

pub data Mount<F: FileSystem + Plain> { files: F, rules: Rules, handle: Handle = :closed }

// Where a path leads. The node is none if the name is free.
data Place { directory: Node, name: Name, node: Node? }

pub fn Mount.perform(edit self, call: Call) -> Answer {
  claim result.may_follow_change() or self == old self

  // A call that fails changes nothing, unless it's a write that spills.
  claim if result is :refused(_) and self != old self { (old self).may_spill(call) }

  @attempt(call) catch reason { :refused(reason) }
}

spec fn Mount.may_spill(self, call: Call) -> Bool {
  call is :append(_, _) | :write(_) and @rules.full == :spill
}

pub fn Mount.canonical(self) -> Mount<F> {
  open: Node? = if @handle is :open(file) { file } else { none }
  (files, moved) = @files.canonical(open)
  Mount { files, rules: @rules, handle: if moved is some(file) { :open(file) } else { @handle } }
}

// Says what a call would act on.
pub fn Mount.situation(self, call: Call) -> Situation {
  verb = call.verb()
  match call {
    :unlink(path) | :rmdir(path) => Situation { verb, subject: @removed_operand(path) }
    :rename(from, to) => {
      is_same = @node_at(from) is some(node) and @node_at(to) == node
      target = if is_same { :itself } else { @removed_operand(to) }
      Situation { verb, subject: @operand(from), target }
    }
    :link(from, to) => Situation { verb, subject: @operand(from), target: @operand(to) }
    :create(path) | :mkdir(path) | :truncate(path, _) => Situation { verb, subject: @operand(path) }
    :stat(path) | :open(path) | :list(some(path)) => Situation { verb, subject: @operand(path) }
    :list(none) => Situation { verb, subject: :directory }

    // Reaching a file by its path or by its handle raises the same questions.
    :append(path, _) => Situation { verb: :write, subject: @operand(path) }
    :cat(path) => Situation { verb: :read, subject: @operand(path) }
    :read | :write(_) | :close => Situation { verb, subject: :file }
  }
}

fn Mount.node_at(self, path: FilePath) -> Node? {
  @locate(path).node catch _ { none }
}

fn Mount.operand(self, path: FilePath) -> Operand {
  place = @locate(path) catch _ { return :bad_path }
  node = place.node else return :new_name
  if @files.kind(node) == :file { :file } else { :directory }
}

// More matters about something that's to lose its name.
fn Mount.removed_operand(self, path: FilePath) -> Operand {
  node = @node_at(path) else return @operand(path)
  if @files.kind(node) == :file {
    return if @handle == :open(node) { :open_file } else { :file }
  }

  // This goes by the names that a caller could list, which are the same in both designs.
  has_names = Name.all.any(name => @files.find(node, name) is not none)
  if has_names { :directory_with_names } else { :empty_directory }
}

fn Mount.attempt(edit self, call: Call) -> Answer {
  claim if succeeds {
    result is not :refused(_) and (result.may_follow_change() or self == old self)
  }

  claim if fails and self != old self {
    (old self).may_spill(call) and (fails Refusal.no_space or fails Refusal.too_large)
  }

  match call {
    :create(path) => @make(path, :file)
    :mkdir(path) => @make(path, :directory)
    :unlink(path) => @remove(path, :file)
    :rmdir(path) => @remove(path, :directory)
    :rename(from, to) => @rename(from, to)
    :link(from, to) => @link(from, to)
    :append(path, count) => return @write(@node_of_kind(path, :file), count)
    :truncate(path, size) => @files.resize(@node_of_kind(path, :file), size)
    :stat(path) => return @stat(path)
    :cat(path) => return :contents(@files.contents(@node_of_kind(path, :file)))
    :list(path) => return @list(path)
    :open(path) => @open(path)
    :read => return :contents(@files.contents(@open_file()))
    :write(count) => return @write(@open_file(), count)
    :close => @close()
  }

  :ok
}

fn Mount.locate(self, path: FilePath) -> Place {
  var directory = root
  if path.parent is some(parent) {
    directory = @files.find(root, parent) else fail Refusal.missing
    @expect_kind(directory, :directory)
  }

  Place { directory, name: path.name, node: @files.find(directory, path.name) }
}

fn Mount.free_place(self, path: FilePath) -> Place {
  place = @locate(path)
  if place.node is not none { fail Refusal.exists }
  place
}

fn Mount.node_of_kind(self, path: FilePath, kind: Kind) -> Node {
  node = @locate(path).node else fail Refusal.missing
  @expect_kind(node, kind)
  node
}

fn Mount.expect_kind(self, node: Node, kind: Kind) {
  if @files.kind(node) == kind { return }
  fail if kind == :file { Refusal.is_directory } else { Refusal.not_directory }
}

fn Mount.make(edit self, path: FilePath, kind: Kind) {
  claim if fails { self == old self }

  place = @free_place(path)
  @files.make(place.directory, place.name, kind)
}

fn Mount.link(edit self, from: FilePath, to: FilePath) {
  claim if fails { self == old self }

  file = @node_of_kind(from, :file)
  place = @free_place(to)
  @files.link(file, place.directory, place.name)
}

fn Mount.remove(edit self, path: FilePath, kind: Kind) {
  claim if fails { self == old self }

  place = @locate(path)
  node = place.node else fail Refusal.missing
  @expect_kind(node, kind)
  if kind == :directory and not @files.is_empty(node) { fail Refusal.not_empty }

  is_last_name = @files.name_count(node) == 1
  is_open = @handle == :open(node)
  if is_last_name and is_open and @rules.unlink == :refuse { fail Refusal.busy }
  @files.remove_name(place.directory, place.name)
  if not is_last_name or (is_open and @rules.unlink == :keep) { return }
  @files.release(node)
  if is_open { @handle = :stale }
}

fn Mount.rename(edit self, from: FilePath, to: FilePath) {
  claim if fails { self == old self }

  source = @locate(from)
  node = source.node else fail Refusal.missing
  target = @locate(to)
  if to.is_inside(from) { fail Refusal.invalid }
  if target.node is some(taken) and not @may_replace(taken) { fail Refusal.exists }
  if target.node == node { return }

  // The move can run out of space after the target has gone, and then the target has to come back.
  before = self
  if target.node is not none { @remove(to, @files.kind(node)) }
  moved = @files.move(source.directory, source.name, target.directory, target.name) catch reason {
    self = before
    fail reason
  }

  if @handle == :open(node) { @handle = :open(moved) }
}

fn Mount.may_replace(self, target: Node) -> Bool {
  match @rules.rename {
    :replace => true
    :files => @files.kind(target) == :file
    :refuse => false
  }
}

fn Mount.write(edit self, file: Node, count: ByteCount) -> Answer {
  claim if succeeds { result is :wrote(_) }
  claim if fails { fails Refusal.no_space or fails Refusal.too_large }
  claim if fails and (old self).rules.full != :spill { self == old self }

  before = @files
  written = @files.append(file, count)
  if written == count or (written > 0 and @rules.full == :short) { return :wrote(written) }

  reason = if @files.size(file) == F.max_file_size { Refusal.too_large } else { Refusal.no_space }
  if @rules.full == :refuse { @files = before }
  fail reason
}

fn Mount.stat(self, path: FilePath) -> Answer {
  node = @locate(path).node else fail Refusal.missing
  match @files.kind(node) {
    :file => :file(@files.size(node), @files.name_count(node))
    :directory => :directory
  }
}

fn Mount.list(self, path: FilePath?) -> Answer {
  directory = if path is some(named) { @node_of_kind(named, :directory) } else { root }
  :listing(Name.all.filter(name => @files.find(directory, name) is not none))
}

fn Mount.open(edit self, path: FilePath) {
  file = @node_of_kind(path, :file)
  if @handle != :closed { fail Refusal.already_open }
  @handle = :open(file)
}

fn Mount.open_file(self) -> Node {
  match @handle {
    :open(file) => file
    :closed => fail Refusal.not_open
    :stale => fail Refusal.stale
  }
}

fn Mount.close(edit self) {
  if @handle == :closed { fail Refusal.not_open }
  if @handle is :open(file) and @files.name_count(file) == 0 { @files.release(file) }
  @handle = :closed
}
