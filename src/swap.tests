import system { FakeDisk }

with Fs, Disk, FileInfo, FileControl = FakeDisk.new()

fn folder_with(contents: Str) -> io.Folder {
  io.save("conf", contents)
  io.Folder.open_to_edit(".")
}

test "only the version that was seen is replaced, even on a disk that can't swap" {
  Fs.supports_swaps = each(true, false)
  folder = folder_with("old")
  seen = look(folder, "conf")
  expect replace_if_unchanged(folder, "conf", seen, "new")
  expect not replace_if_unchanged(folder, "conf", seen, "newer")
  expect not replace_if_unchanged(folder, "conf", none, "newer")
  expect folder.read_text("conf") == "new" and folder.list_names() == ["conf"]
}

test "a file keeps its mode and owner, and a chmod counts as a change" {
  folder = folder_with("old")
  seen = look(folder, "conf")
  file_details.chmod("conf", 0o640)
  expect not replace_if_unchanged(folder, "conf", seen, "new")

  file_details.chown("conf", 7, 8)
  expect replace_if_unchanged(folder, "conf", look(folder, "conf"), "new")
  expect look(folder, "conf") == Version { bytes: "new".bytes, mode: 0o640, user: 7, group: 8 }
}

test "a file keeps its whole mode, but no bit that would run it as somebody else" {
  Fs.supports_swaps = each(true, false)
  (is_setuid, is_setgid, is_sticky) = (each(0, 1), each(0, 1), each(0, 1))
  (user, group) = (each(5, 7), each(5, 8))
  folder = folder_with("old")
  mode = is_setuid * 0o4000 + is_setgid * 0o2000 + is_sticky * 0o1000 + 0o777
  file_details.set_metadata(folder, "conf", mode: mode, user: user, group: group)

  // Root can keep any owner and group, and user 5 only its own.
  runner = each(0, 5)
  Fs.user = runner
  Fs.group = runner
  expect replace_if_unchanged(folder, "conf", look(folder, "conf"), "new")
  Disk.restart(each(0..3))

  var expected = Version { bytes: "new".bytes, mode, user, group }
  if runner == 5 and user != 5 {
    expected.user = 5
    expected.mode -= is_setuid * 0o4000
  }

  if runner == 5 and group != 5 {
    expected.group = 5
    expected.mode -= is_setgid * 0o2000
  }

  expect look(io.Folder.open_to_edit("."), "conf") == expected
}

test "a file that this user may not write isn't replaced" {
  folder = folder_with("old")
  file_details.chmod("conf", 0o444)
  expect replace_if_unchanged(folder, "conf", look(folder, "conf"), "new") fails io.Error {
    reason: :denied,
    ..,
  }

  expect folder.read_text("conf") == "old" and folder.list_names() == ["conf"]
}

test "what a killed run left is removed, unless it holds an edit" {
  folder = folder_with("new")
  spare = "{spare_prefix("conf")}{digest("old")}-{digest("new")}"
  folder.save(draft_name("conf"), "ne")
  folder.save(spare, each("old", "new"))
  clear_leftovers(folder, "conf")
  expect folder.list_names() == ["conf"]

  folder.save(spare, "old, and edited")
  expect clear_leftovers(folder, "conf") fails Problem { kind: :set_aside, .. }
  clear_leftovers(folder, "other")
  expect folder.read_text(spare) == "old, and edited"
}

test "a link or a folder that a killed run had swapped out counts as an edit" {
  folder = folder_with("new")
  spare = "{spare_prefix("conf")}{digest("old")}-{digest("new")}"
  if each(true, false) {
    file_details.make_symlink_below(folder, spare, "conf")
  } else {
    folder.make_folders(spare)
  }

  expect clear_leftovers(folder, "conf") fails Problem { kind: :set_aside, .. }
  expect folder.list_names() == [spare, "conf"]
}
