// The calls that a search tries in every state.
import ./call { ByteCount, Call, FilePath, Name, Verb }

pub type NameCount = Int where 1 <= it <= 4

// Half a block, and two and a half, so that a few writes fill a volume and can stop partway.
pub const write_sizes: List<ByteCount> = [8, 40]

// Between them, these cut a file at a block's edge and inside a block, and extend one.
pub const truncate_sizes: List<ByteCount> = [0, 24]

// Returns every call with one of these verbs, over the first few names. Of two equally short
// examples, the search reports the one that comes first in this order, so short paths lead.
pub fn calls_over(name_count: NameCount, verbs: [Verb]) -> List<Call> {
  claim every call: Call {
    result.has(call) == (verbs.has(call.verb()) and is_in_scope(call, paths_over(name_count)))
  }

  paths = paths_over(name_count)
  Verb.all.filter(verb => verbs.has(verb)).flat_map(verb => calls_with(verb, paths))
}

// The call only has these paths, and the sizes that README.md gives.
spec fn is_in_scope(call: Call, paths: [FilePath]) -> Bool {
  match call {
    :create(path) | :mkdir(path) | :unlink(path) | :rmdir(path) => paths.has(path)
    :stat(path) | :cat(path) | :open(path) | :list(some(path)) => paths.has(path)
    :rename(from, to) | :link(from, to) => paths.has(from) and paths.has(to)
    :append(path, size) => paths.has(path) and size is 8 | 40
    :truncate(path, size) => paths.has(path) and size is 0 | 24
    :write(size) => size is 8 | 40
    :list(none) | :read | :close => true
  }
}

fn paths_over(name_count: NameCount) -> List<FilePath> {
  claim every path: FilePath {
    result.has(path) == (Int(path.name) < name_count and Int(path.parent else :a) < name_count)
  }

  names = Name.all[..name_count]
  names.map(name => FilePath { name })
    + names.flat_map(parent => names.map(name => FilePath { parent, name }))
}

fn calls_with(verb: Verb, paths: [FilePath]) -> List<Call> {
  claim every call: Call {
    result.has(call) == (call.verb() == verb and is_in_scope(call, paths))
  }

  match verb {
    :create => paths.map(path => Call.create(path))
    :mkdir => paths.map(path => Call.mkdir(path))
    :unlink => paths.map(path => Call.unlink(path))
    :rmdir => paths.map(path => Call.rmdir(path))
    :rename => paths.flat_map(from => paths.map(to => Call.rename(from, to)))
    :link => paths.flat_map(from => paths.map(to => Call.link(from, to)))
    :append => paths.flat_map(path => write_sizes.map(size => Call.append(path, size)))
    :truncate => paths.flat_map(path => truncate_sizes.map(size => Call.truncate(path, size)))
    :stat => paths.map(path => Call.stat(path))
    :cat => paths.map(path => Call.cat(path))
    :list => [Call.list(none)] + paths.map(path => Call.list(path))
    :open => paths.map(path => Call.open(path))
    :read => [:read]
    :write => write_sizes.map(size => Call.write(size))
    :close => [:close]
  }
}
