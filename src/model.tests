// A slow and plain account of both designs, for the tests to compare them with. It has no disk and
// no block numbers, and only counts what's in use. It shares no logic with the real code.
import ./answer { Answer }
import ./call { Call, FilePath, Name }
import ./disagreement { Disagreement, Outcome }
import ./file_system { Capacity, Refusal }
import ./options { Setup }
import ./pair { Step }
import ./situation { Operand, Situation }

// Paths are whole, as in "/a/b", and the root's is "".
pub data File {
  paths: List<Text>,
  bytes: List<u8> = [],
  has_block: List<Bool> = [],  // for each 16 bytes
  is_open: Bool = false,
  hidden_in: Text? = none,  // the directory whose entry it still takes up
}

data Directory { path: Text, blocks: Int = 1 }

// The lists are kept sorted, so two models are equal if they hold the same things.
pub data Model {
  setup: Setup,
  capacity: Capacity,
  files: List<File> = [],
  directories: List<Directory> = [Directory { path: "" }],
  is_stale: Bool = false,
}

pub fn Model.perform(edit self, call: Call) -> Answer {
  var after = self
  answer = after.attempt(call) catch reason { return :refused(reason) }
  if not after.settle() { return :refused(:no_space) }
  self = after
  answer
}

// Grows the directories that need it, and returns whether everything fits on the volume.
fn Model.settle(edit self) -> Bool {
  for edit file in @files { file.paths.sort() }
  @files.sort_by(file => file.paths.join(" "))
  @directories.sort_by(directory => directory.path)
  if @setup.design == :records and @files.size + @directories.size - 1 > @capacity.records {
    return false
  }

  if @setup.design == :entries {
    for i in 0..@directories.size {
      entries = @entry_count(@directories[i].path)
      @directories[i].blocks = max(@directories[i].blocks, entries.ceil_div(2))
    }
  }

  @free_blocks() >= 0
}

pub fn Model.free_blocks(self) -> Int {
  in_files = @files.sum(file => file.has_block.count(has => has))
  @capacity.blocks + 1 - in_files - @directories.sum(directory => directory.blocks)
}

fn Model.attempt(edit self, call: Call) -> Answer {
  match call {
    :create(path) => @files.push(File { paths: [@free_path(path)] })
    :mkdir(path) => @directories.push(Directory { path: @free_path(path) })
    :unlink(path) => @unlink(@whole(path))
    :rmdir(path) => @rmdir(@whole(path))
    :rename(from, to) => @rename(from, to)
    :link(from, to) => {
      file = @file(@whole(from))
      path = @free_path(to)
      if @setup.design == :entries { fail Refusal.unsupported }
      @files[file].paths.push(path)
    }
    :append(path, count) => return @write(@file(@whole(path)), count)
    :truncate(path, size) => @truncate(@file(@whole(path)), size)
    :stat(path) => {
      if @is_directory(@whole(path)) { return :directory }
      file = @files[@file(@whole(path))]
      return :file(u8(file.bytes.size), u8(file.paths.size))
    }
    :cat(path) => return :contents(@files[@file(@whole(path))].bytes)
    :list(path) => {
      directory = if path is some(named) { @whole(named) } else { "" }
      @expect_directory(directory)
      return :listing(Name.all.filter(name => @has("{directory}/{name.name}")))
    }
    :open(path) => {
      file = @file(@whole(path))
      if @is_stale or @files.any(each => each.is_open) { fail Refusal.already_open }
      @files[file].is_open = true
    }
    :read => return :contents(@files[@open_file()].bytes)
    :write(count) => return @write(@open_file(), count)
    :close => {
      if not @is_stale {
        file = @open_file()
        @files[file].is_open = false
      }

      @is_stale = false
      @files.retain(file => not file.paths.is_empty())
    }
  }

  :ok
}

pub fn Model.is_directory(self, path: Str) -> Bool { @directories.any(each => each.path == path) }

pub fn Model.has(self, path: Str) -> Bool {
  @is_directory(path) or @files.any(file => file.paths.any(each => each == path))
}

fn Model.entry_count(self, directory: Str) -> Int {
  Name.all.count(name => @has("{directory}/{name.name}"))
    + @files.count(file => file.hidden_in is some(path) and path == directory)
}

fn Model.expect_directory(self, path: Str) {
  if not @has(path) { fail Refusal.missing }
  if not @is_directory(path) { fail Refusal.not_directory }
}

fn Model.whole(self, path: FilePath) -> Text {
  if path.parent is some(parent) { @expect_directory("/{parent.name}") }
  "/{path}"
}

fn Model.free_path(self, path: FilePath) -> Text {
  if @has(@whole(path)) { fail Refusal.exists }
  @whole(path)
}

fn Model.file(self, path: Str) -> Int {
  if @is_directory(path) { fail Refusal.is_directory }
  @files.find_where(file => file.paths.any(each => each == path)) else fail Refusal.missing
}

fn Model.open_file(self) -> Int {
  if @is_stale { fail Refusal.stale }
  @files.find_where(file => file.is_open) else fail Refusal.not_open
}

fn Model.unlink(edit self, path: Str) {
  index = @file(path)
  @files[index].paths.retain(each => each != path)
  if not @files[index].paths.is_empty() { return }
  if @files[index].is_open {
    match @setup.rules.unlink {
      :refuse => fail Refusal.busy
      :revoke => @is_stale = true
      :keep => {
        if @setup.design == :entries { @files[index].hidden_in = path[..path.size - 2] }
        return
      }
    }
  }

  @files.remove(index)
}

fn Model.rmdir(edit self, path: Str) {
  @expect_directory(path)
  if @entry_count(path) > 0 { fail Refusal.not_empty }
  @directories.retain(directory => directory.path != path)
}

fn Model.rename(edit self, from_path: FilePath, to_path: FilePath) {
  from = @whole(from_path)
  if not @has(from) { fail Refusal.missing }
  to = @whole(to_path)
  if to.starts_with("{from}/") { fail Refusal.invalid }
  if @has(to) {
    rule = @setup.rules.rename
    if rule == :refuse or (rule == :files and @is_directory(to)) { fail Refusal.exists }
    if from == to or @files.any(file => file.paths.has(from) and file.paths.has(to)) { return }
    if @is_directory(from) { @rmdir(to) } else { @unlink(to) }
  }

  for edit directory in @directories { directory.path = moved(directory.path, from, to) }
  for edit file in @files {
    file.paths = file.paths.map(path => moved(path, from, to))
    file.hidden_in = file.hidden_in.map(path => moved(path, from, to))
  }
}

fn moved(path: Str, from: Str, to: Str) -> Text {
  if path.strip_prefix(from) is some(rest) { "{to}{rest}" } else { path }
}

fn Model.largest_file(self) -> Int {
  if @setup.design == :records { 80 } else { 255 }
}

// Writes a byte at a time. A write that spills returns its error, so that its bytes are kept.
fn Model.write(edit self, index: Int, count: u8) -> Answer {
  for written in 0..count {
    size = @files[index].bytes.size
    needs_block = size % 16 == 0 or not @files[index].has_block[size / 16]
    if size == @largest_file() or (needs_block and @free_blocks() == 0) {
      reason = if size == @largest_file() { Refusal.too_large } else { Refusal.no_space }
      match @setup.rules.full {
        :short => return if written > 0 { :wrote(written) } else { :refused(reason) }
        :spill => return :refused(reason)
        :refuse => fail reason
      }
    }

    edit file = @files[index]
    file.bytes.push('x')
    file.has_block.grow_to(size / 16 + 1, true)
    file.has_block[size / 16] = true
  }

  :wrote(count)
}

fn Model.truncate(edit self, index: Int, size: u8) {
  if size > @largest_file() { fail Refusal.too_large }
  edit file = @files[index]
  file.bytes.truncate(size)
  file.bytes.grow_to(size, 0)
  file.has_block.truncate(Int(size).ceil_div(16))
  file.has_block.grow_to(Int(size).ceil_div(16), @setup.design == :entries)
}

// Names the disagreement in a step that was taken from this model, as NOTES.md defines it.
pub fn Model.disagreement(self, step: Step) -> Disagreement {
  Disagreement {
    situation: @situation(step.call),
    left: kind_of_answer(step.call, step.left),
    right: kind_of_answer(step.call, step.right),
  }
}

table kind_of_answer(call: Call, answer: Answer) -> Outcome {
  _                 | :refused(reason) => :refused(reason)
  _                 | :ok              => :done
  :append(_, asked) | :wrote(count)    => if count == asked { :done } else { :short_write }
  :write(asked)     | :wrote(count)    => if count == asked { :done } else { :short_write }
  _                 | _                => :told
}

pub fn Model.situation(self, call: Call) -> Situation {
  match call {
    :create(path) => Situation { verb: :create, subject: @named(path) }
    :mkdir(path) => Situation { verb: :mkdir, subject: @named(path) }
    :unlink(path) => Situation { verb: :unlink, subject: @named_in_detail(path) }
    :rmdir(path) => Situation { verb: :rmdir, subject: @named_in_detail(path) }
    :rename(from, to) => {
      target = if @is_one_thing("/{from}", "/{to}") { :itself } else { @named_in_detail(to) }
      Situation { verb: :rename, subject: @named(from), target }
    }
    :link(from, to) => Situation { verb: :link, subject: @named(from), target: @named(to) }
    :append(path, _) => Situation { verb: :write, subject: @named(path) }
    :truncate(path, _) => Situation { verb: :truncate, subject: @named(path) }
    :stat(path) => Situation { verb: :stat, subject: @named(path) }
    :cat(path) => Situation { verb: :read, subject: @named(path) }
    :list(some(path)) => Situation { verb: :list, subject: @named(path) }
    :list(none) => Situation { verb: :list, subject: :directory }
    :open(path) => Situation { verb: :open, subject: @named(path) }
    :read => Situation { verb: :read, subject: :file }
    :write(_) => Situation { verb: :write, subject: :file }
    :close => Situation { verb: :close, subject: :file }
  }
}

fn Model.named(self, path: FilePath) -> Operand {
  if @is_directory("/{path}") { return :directory }
  if @has("/{path}") { return :file }
  if path.parent is some(parent) and not @is_directory("/{parent.name}") { return :bad_path }
  :new_name
}

fn Model.named_in_detail(self, path: FilePath) -> Operand {
  whole = "/{path}"
  if @files.any(file => file.is_open and file.paths.has(whole)) { return :open_file }
  if Name.all.any(name => @has("{whole}/{name.name}")) { return :directory_with_names }
  if @is_directory(whole) { :empty_directory } else { @named(path) }
}

fn Model.is_one_thing(self, first: Text, second: Text) -> Bool {
  (first == second and @has(first))
    or @files.any(file => file.paths.has(first) and file.paths.has(second))
}
