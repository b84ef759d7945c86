// Reads and replaces a file that other programs change too.
import file_details
import io
import ./problem { Problem }

pub data Outcome { before: List<u8>, after: List<u8> }

pub fn read(path: Path) -> List<u8> { io.read(path) }

// Says what `update` would do, and writes nothing.
pub fn preview<E>(path: Path, change: fn([u8]) -> List<u8> fails E) -> Outcome {
  claim never uses files except [files.read]

  before = io.read(path) catch io.Error { reason: :missing, .. } { List<u8>() }
  Outcome { after: change(before), before }
}

// Replaces the file with what `change` makes of it. A missing file counts as empty.
//
// The lock is on the folder, since a lock on the file would stay behind with the old version, and a
// lock file would be litter that only one user could open.
pub fn update<E>(path: Path, wait: Duration, change: fn([u8]) -> List<u8> fails E) -> Outcome {
  // A symbolic link stays, and runs that come by different links take the same lock.
  file_details.with_parent(file_details.resolve_link(path), (folder, name) => {
    _lock = folder.lock(wait) catch io.Error { reason: :busy, .. } {
      fail Problem { kind: :busy, message: "the file's folder was still locked after {wait}" }
    }

    before = folder.read(name) catch io.Error { reason: :missing, .. } { List<u8>() }
    after = change(before)
    if after != before { folder.save(name, after) } else { sync(folder, name) }
    Outcome { before, after }
  })
}

// An earlier run may have been killed before it synced what this one is about to report as done.
fn sync(folder: io.Folder, name: Str) {
  if folder.exists(name) { folder.sync(name) }
  folder.sync()
}
