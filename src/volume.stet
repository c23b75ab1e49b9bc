// A mounted file system of either design.
import ./answer { Answer }
import ./call { Call }
import ./disk { Block }
import ./entries { Entries }
import ./file_system { Capacity, FileSystem }
import ./mount { Handle, Mount }
import ./options { Setup }
import ./records { Records }
import ./situation { Situation }

pub type Volume = entries(Mount<Entries>) | records(Mount<Records>)

pub fn Volume.blank(setup: Setup, capacity: Capacity) -> Volume {
  match setup.design {
    :entries => :entries(Mount { files: Entries.blank(capacity), rules: setup.rules })
    :records => :records(Mount { files: Records.blank(capacity), rules: setup.rules })
  }
}

pub fn Volume.perform(edit self, call: Call) -> Answer {
  // The search relies on this to pass over most calls.
  claim result.may_follow_change() or self == old self

  match edit self {
    :entries(mount) => mount.perform(call)
    :records(mount) => mount.perform(call)
  }
}

pub fn Volume.situation(self, call: Call) -> Situation {
  match self {
    :entries(mount) => mount.situation(call)
    :records(mount) => mount.situation(call)
  }
}

// Returns the one volume that stands for all those that only differ from this one in where things
// were put.
pub fn Volume.canonical(self) -> Volume {
  match self {
    :entries(mount) => :entries(mount.canonical())
    :records(mount) => :records(mount.canonical())
  }
}

// These blocks and the handle are all that calls can change.
pub fn Volume.blocks(self) -> edit [Block] {
  match edit self {
    :entries(mount) => mount.files.disk.blocks[..mount.files.volume_end()]
    :records(mount) => mount.files.disk.blocks[..mount.files.volume_end()]
  }
}

pub fn Volume.handle(self) -> edit Handle {
  match edit self {
    :entries(mount) => mount.handle
    :records(mount) => mount.handle
  }
}
