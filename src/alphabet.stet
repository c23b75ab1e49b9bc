// The calls that a search tries in every state.
import ./call { ByteCount, Call, FilePath, Name, Verb }

pub type NameCount = Int where 1 <= it <= 4

// Half a block, and two and a half, so that a few writes fill a volume and can stop partway.
const write_sizes: List<ByteCount> = [8, 40]

// Between them, these cut a file at a block's edge and inside a block, and extend one.
const truncate_sizes: List<ByteCount> = [0, 24]

// Returns every call with one of these verbs, over the first few names. Of two equally short
// examples, the search reports the one that comes first in this order, so short paths lead.
pub fn calls_over(name_count: NameCount, verbs: [Verb]) -> List<Call> {
  names = Name.all[..name_count]
  paths = names.map(name => FilePath { name })
    + names.flat_map(parent => names.map(name => FilePath { parent, name }))
  Verb.all.filter(verb => verbs.has(verb)).flat_map(verb => calls_with(verb, paths))
}

fn calls_with(verb: Verb, paths: [FilePath]) -> List<Call> {
  match verb {
    :create => paths.map(path => Call.create(path))
    :mkdir => paths.map(path => Call.mkdir(path))
    :unlink => paths.map(path => Call.unlink(path))
    :rmdir => paths.map(path => Call.rmdir(path))
    :rename => paths.flat_map(from => paths.map(to => Call.rename(from, to)))
    :link => paths.flat_map(from => paths.map(to => Call.link(from, to)))
    :append => paths.flat_map(path => write_sizes.map(size => Call.append(path, size)))
    :truncate => paths.flat_map(path => truncate_sizes.map(size => Call.truncate(path, size)))
    :stat => paths.map(path => Call.stat(path))
    :cat => paths.map(path => Call.cat(path))
    :list => [Call.list(none)] + paths.map(path => Call.list(path))
    :open => paths.map(path => Call.open(path))
    :read => [:read]
    :write => write_sizes.map(size => Call.write(size))
    :close => [:close]
  }
}
