// A mounted file system of either design.
import ./answer { Answer }
import ./call { Call }
import ./disk { Block, Disk, disk_blocks }
import ./entries { Entries }
import ./file_system { Capacity, FileSystem }
import ./mount { Handle, Mount }
import ./options { Setup }
import ./records { Records }
import ./situation { Situation }

pub type Volume = entries(Mount<Entries>) | records(Mount<Records>)

pub fn Volume.blank(setup: Setup, capacity: Capacity) -> Volume {
  match setup.design {
    :entries => :entries(Mount { files: Entries.blank(capacity), rules: setup.rules })
    :records => :records(Mount { files: Records.blank(capacity), rules: setup.rules })
  }
}

pub fn Volume.perform(edit self, call: Call) -> Answer {
  // The search relies on this to pass over most calls.
  claim result.may_follow_change() or self == old self

  match edit self {
    :entries(mount) => mount.perform(call)
    :records(mount) => mount.perform(call)
  }
}

pub fn Volume.situation(self, call: Call) -> Situation {
  match self {
    :entries(mount) => mount.situation(call)
    :records(mount) => mount.situation(call)
  }
}

// Returns the one volume that stands for all those that only differ from this one in where things
// were put.
pub fn Volume.canonical(self) -> Volume {
  match self {
    :entries(mount) => :entries(mount.canonical())
    :records(mount) => :records(mount.canonical())
  }
}

// These blocks and the handle are all that calls can change.
pub fn Volume.blocks(self) -> edit [Block] {
  match edit self {
    :entries(mount) => mount.files.disk.blocks[..mount.files.volume_end()]
    :records(mount) => mount.files.disk.blocks[..mount.files.volume_end()]
  }
}

// What `blocks` returns, but with a value even for a damaged volume.
pub spec fn Volume.own_blocks(self) -> [Block] { @disk().blocks[..min(Int(@end()), disk_blocks)] }

// The two can only differ in their `blocks` and their handles.
pub spec fn Volume.has_frame_of(self, other: Volume) -> Bool {
  @setup() == other.setup()
    and @end() == other.end()
    and @end() <= disk_blocks
    and every i in Int(@end())..disk_blocks { @disk().blocks[i] == other.disk().blocks[i] }
}

pub fn Volume.fits_frame(self, other: Volume) -> Bool {
  claim result == @has_frame_of(other)

  @setup() == other.setup()
    and @end() == other.end()
    and @disk().blocks[@end()..] == other.disk().blocks[@end()..]
}

fn Volume.end(self) -> u8 {
  match self {
    :entries(mount) => mount.files.volume_end()
    :records(mount) => mount.files.volume_end()
  }
}

pub fn Volume.setup(self) -> Setup {
  match self {
    :entries(mount) => Setup { design: :entries, rules: mount.rules }
    :records(mount) => Setup { design: :records, rules: mount.rules }
  }
}

fn Volume.disk(self) -> read Disk {
  match self {
    :entries(mount) => mount.files.disk
    :records(mount) => mount.files.disk
  }
}

pub fn Volume.handle(self) -> edit Handle {
  match edit self {
    :entries(mount) => mount.handle
    :records(mount) => mount.handle
  }
}
