// Replaces a file without losing a write by a program that ignores the lock.
//
// A check followed by a rename leaves a gap in which an editor's save is lost. So the new version
// is exchanged with the old one in a single step (renameat2's RENAME_EXCHANGE), and the old one is
// checked again afterward, when nobody can reach it by its name any more. If it has changed, it's
// exchanged back.
//
// Callers have to hold the folder's lock to change anything.
import codec
import file_details
import io
import sha256
import ./problem { Problem }

const setuid_bit = 0o4000
const setgid_bit = 0o2000
const sticky_bit = 0o1000

// All that a replacement would overwrite.
pub data Version { bytes: List<u8>, mode: Int, user: Int, group: Int }

// Returns none if the file is missing.
pub fn look(folder: io.Folder, name: Str) -> Version? {
  metadata = try file_details.metadata_in(folder, name)
  bytes = folder.read(name) catch io.Error { reason: :missing, .. } { return none }
  Version { bytes, mode: metadata.mode, user: metadata.user, group: metadata.group }
}

// A file that's open for writing may be half written, and the rest would go to the old version. The
// writer is looked for first, since one that has left by then has made all of its writes.
pub fn still_holds(folder: io.Folder, name: Str, seen: Version?) -> Bool {
  folder.is_open_for_writing(name) != true and look(folder, name) == seen
}

// Returns false, with the file as another program left it, if it's no longer the version `seen`.
pub fn replace_if_unchanged(folder: io.Folder, name: Str, seen: Version?, contents: [u8]) -> Bool {
  fail_unless_writable(folder, name)
  spare = "{spare_prefix(name)}{digest(seen?.bytes else [])}-{digest(contents)}"
  is_replaced = {
    folder.stage(name, contents, at: draft_name(name))
    if seen is some(version) { keep_special_bits(folder, draft_name(name), version) }
    folder.rename(draft_name(name), spare)
    put_in_place(folder, spare, name, seen)
  } catch io.Error(error) {
    clear_leftovers(folder, name) catch io.Error(_) {}  // The next run tries this again.
    fail error
  }

  clear_leftovers(folder, name)
  is_replaced
}

// Staging only copies the permission bits. A setuid or setgid bit is left off if the file would
// then run as another user or group than it did.
fn keep_special_bits(folder: io.Folder, draft: Str, seen: Version) {
  if (seen.mode & (setuid_bit | setgid_bit | sticky_bit)) == 0 { return }

  // With the file open, nobody can put another under its name between the look and the change.
  file = folder.open(draft)
  staged = file_details.metadata_of(file)
  var kept = sticky_bit
  if staged.user == seen.user { kept |= setuid_bit }
  if staged.group == seen.group { kept |= setgid_bit }
  file_details.set_metadata(file, mode: staged.mode | (seen.mode & kept))
  file.sync()
}

data Writable {}

// A swap only needs permission for the folder. Beginning an ordinary save also finds out whether
// this user may write the file, and can keep its group and ACL.
fn fail_unless_writable(folder: io.Folder, name: Str) {
  folder.save_with(name, _ => fail Writable {}) catch Writable(_) {}
}

fn put_in_place(folder: io.Folder, spare: Str, name: Str, seen: Version?) -> Bool {
  if seen is none {
    folder.rename_new(spare, name) catch io.Error { reason: :exists, .. } { return false }
    return true
  }

  if not still_holds(folder, name, seen) { return false }

  // A sync here would give a second edit time to arrive before the first is put back. Removing the
  // spare syncs the folder.
  is_swapped = folder.swap(spare, name, durable: false) catch io.Error {
    reason: :busy | :missing,
    ..,
  } {
    return false
  }

  if not is_swapped {
    folder.rename(spare, name)  // This disk can't swap, so the check above is all that there is.
    return true
  }

  // What can't be read, such as a link that has just taken the file's place, goes back too.
  is_unchanged = still_holds(folder, spare, seen) catch io.Error(_) { false }
  if is_unchanged { return true }

  // If a second edit prevents this, the first stays in the spare, which `clear_leftovers` reports.
  _ = folder.swap(spare, name) catch io.Error { reason: :busy | :missing, .. } { false }
  false
}

// Removes the hidden files that a replacement made, even one that was killed. If one holds an edit,
// the file isn't changed again until somebody has dealt with it.
pub fn clear_leftovers(folder: io.Folder, name: Str) {
  (draft, prefix) = (draft_name(name), spare_prefix(name))
  for entry in folder.list_names() {
    if entry == draft { folder.remove(entry) }
    digests = entry.strip_prefix(prefix) else continue
    if holds_edit(folder, entry, digests) { fail set_aside(folder, entry, name) }
    folder.remove(entry)
  }
}

// Returns what `clear_leftovers` would fail with. Without the lock, that may be an edit that a
// running replacement is about to put back.
pub fn find_set_aside(folder: io.Folder, name: Str) -> Problem? {
  prefix = spare_prefix(name)
  for entry in folder.list_names() {
    digests = entry.strip_prefix(prefix) else continue
    is_edit = holds_edit(folder, entry, digests) catch io.Error(error) {
      if error.reason == :missing { continue }  // A running replacement has just removed it.
      return Problem { kind: :io_failed, message: error.unquoted() }
    }

    if is_edit { return set_aside(folder, entry, name) }
  }

  none
}

// A spare is named after the two versions that it's meant to hold. If it holds anything else,
// that's somebody's edit.
fn holds_edit(folder: io.Folder, spare: Str, digests: Str) -> Bool {
  stat = folder.stat(spare) else return false
  stat.kind != :file
    or folder.is_open_for_writing(spare) == true
    or not digests.split('-').has(digest(folder.read(spare)))
}

fn set_aside(folder: io.Folder, spare: Str, name: Str) -> Problem {
  advice = "Copy what you need from it into {folder.name_of(name)}, and then delete it."
  Problem {
    kind: :set_aside,
    message: "an edit that raced with an update is in {folder.name_of(spare)}\n{advice}",
  }
}

// These use a digest of the name, which may itself be as long as a name can be.
fn draft_name(name: Str) -> Text { ".sections-{digest(name)}-draft" }
fn spare_prefix(name: Str) -> Text { ".sections-{digest(name)}-spare-" }

fn digest(bytes: [u8]) -> Text { codec.hex(sha256.sha256(bytes)[..8]) }
