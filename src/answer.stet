// What a call tells its caller. Volumes are compared by this alone, so nothing here may hold a
// block number or a Node.
import ./call { ByteCount, Name }
import ./file_system { Refusal, written_byte }

pub type Answer =
  | ok
  | refused(Refusal)
  | wrote(ByteCount)
  | file(size: ByteCount, name_count: u8)
  | directory
  | contents(List<u8>)
  | listing(List<Name>)  // in alphabetical order

// If this is false, the call left its volume as it was. A write that spills fails after its change.
pub table Answer.may_follow_change(self) -> Bool {
  :ok or :wrote(_)                            => true
  :refused(:no_space) or :refused(:too_large) => true
  :refused(_)                                 => false
  :file(_, _) or :directory or :contents(_) or :listing(_) => false
}

Answer is Shown {
  fn text(self) -> Text {
    match self {
      :ok => "ok"
      :refused(reason) => "error {reason.name}"
      :wrote(count) => "wrote {count}"
      :file(size, name_count) => "file, size {size}, links {name_count}"
      :directory => "directory"
      :contents(bytes) => "[{bytes.chunks_by(byte => byte).map(run => run_text(run)).join(", ")}]"
      :listing(names) => "[{names.map(name => name.name).join(", ")}]"
    }
  }
}

fn run_text(run: [u8]) -> Text {
  match run[0] {
    file_system.written_byte => "{run.size} data"
    0 => "{run.size} zero"
    else => panic("no call stores any other byte")
  }
}
