// Reads and replaces a file that other programs change too.
import file_details
import io
import tasks
import ./problem { Problem }
import ./swap

const retry_delay = 20ms

// Ample for a running update to put back a save that it swapped out, which takes one read.
const put_back_time = 3s

pub data Outcome { before: List<u8>, after: List<u8> }

pub fn read(path: Path) -> List<u8> { io.read(path) }

pub fn is_missing(path: Path) -> Bool { io.stat(path) is none }

// Says what `update` would do, and writes nothing.
pub fn preview<E>(path: Path, change: fn([u8]) -> List<u8> fails E) -> Outcome {
  claim never uses files except [files.read, fail_if_set_aside]

  fail_if_set_aside(path)
  before = io.read(path) catch io.Error { reason: :missing, .. } { List<u8>() }
  Outcome { after: change(before), before }
}

// Fails as `update` would if an edit of the file has been set aside, and writes nothing.
pub fn fail_if_set_aside(path: Path) {
  claim never uses files except [files.read, io.Folder.lock, file_details.with_parent]

  found = file_details.with_parent(resolve(path), (folder, name) => {
    if swap.find_set_aside(folder, name) is none { return none }

    // An update that's running holds the lock. So may a person, for much longer.
    _lock = some(folder.lock(put_back_time, shared: true)) catch io.Error { reason: :busy, .. } {
      none
    }

    swap.find_set_aside(folder, name)
  }) catch io.Error { reason: :missing | :not_folder | :denied, .. } {
    // A file can be read without a folder that can be listed, and a dry run needs no file at all.
    return
  }

  if found is some(failure) { fail failure }
}

// Replaces the file with what `change` makes of it. A missing file counts as empty. If another
// program changes the file meanwhile, or where the path leads, this starts again from that
// program's version.
pub fn update<E>(path: Path, wait: Duration, change: fn([u8]) -> List<u8> fails E) -> Outcome {
  claim never uses files except [
    files.read,
    io.Folder.lock,
    io.Folder.sync,
    file_details.with_parent,
    swap.clear_leftovers,
    swap.replace_if_unchanged,
    change,
  ]

  deadline = Clock.monotonic() + wait
  loop {
    // A symbolic link stays, and runs that come by different links take the same lock.
    attempt = file_details.with_parent(resolve(path), (folder, name) => {
      if name.is_empty() { fail io.error(path, :is_folder) }

      // A lock on the file would stay behind with the old version, and a lock file would be litter
      // that only one user could open.
      _lock = folder.lock(
        max(deadline - Clock.monotonic(), 0s)
      ) catch io.Error { reason: :busy, .. } {
        fail Problem { kind: :busy, message: "the file's folder was still locked after {wait}" }
      }

      // The path may have come to lead elsewhere during the wait, and a program that ignores the
      // lock can redirect it at any time.
      if not leads_to(path, folder, name) { return none }
      outcome = try_update(folder, name, change) catch io.Error(error) {
        if error.reason != :changed and leads_to(path, folder, name) { fail error }
        return none
      }

      if leads_to(path, folder, name) { outcome } else { none }
    })

    if attempt is some(outcome) { return outcome }
    if Clock.monotonic() >= deadline or tasks.sleep(retry_delay) is not :woke {
      // The system gives the same answer for both.
      causes = "another program is writing it, or it's a mount point"
      fail Problem { kind: :busy, message: "the file was still busy after {wait}: {causes}" }
    }
  }
}

// A link that takes the file's place during the call is reported as denied. One that really is
// denied fails the second call too.
fn resolve(path: Path) -> Path {
  file_details.resolve_link(path) catch io.Error { reason: :denied, .. } {
    file_details.resolve_link(path)
  }
}

// Whether the path, with its links followed, still ends at this name in this folder.
fn leads_to(path: Path, folder: io.Folder, name: Str) -> Bool {
  file_details.with_parent(resolve(path), (found, found_name) => {
    (was, now) = (file_details.metadata_of(folder), file_details.metadata_of(found))
    found_name == name and (now.device, now.inode) == (was.device, was.inode)
  })
}

// Returns none if another program got in the way.
fn try_update<E>(folder: io.Folder, name: Str, change: fn([u8]) -> List<u8> fails E) -> Outcome? {
  swap.clear_leftovers(folder, name)
  seen = swap.look(folder, name)
  if not swap.still_holds(folder, name, seen) { return none }  // Don't judge a half-written file.

  before = seen?.bytes else []
  after = change(before)

  // Whoever wrote the file last may not have synced it. After a power cut, a torn copy would look
  // like an edit, and if there's nothing to change, it's what this run reports as done.
  if seen is not none { folder.sync(name) }
  if after != before and not swap.replace_if_unchanged(folder, name, seen, after) { return none }
  folder.sync()
  Outcome { before, after }
}
