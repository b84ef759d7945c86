// An editor that ignores the lock, and saves, creates or deletes the file during a command.
import io
import server/scenarios { main_host, read_file }
import ../helpers { written }
import ../main { with_conf }
import ./editor_helpers { SaveStyle, edit_by_hand, hidden_files, run_with_editor }

test "a save at any moment of an update survives, and so does the update" with scenarios {
  style = each(SaveStyle.all)
  with_conf("top\n", () => {
    outcome =
      run_with_editor("set conf a", "x = 1", () => edit_by_hand(style, "top", "TOP")) else return
    expect outcome.exit_code == 0
    expect read_file("conf") == "TOP\n{written("a", "x = 1")}"
    expect hidden_files() == []
  })
}

test "a hand edit of the section at any moment of its update isn't overwritten" with scenarios {
  style = each(SaveStyle.all)
  with_conf(written("a", "x = 1"), () => {
    outcome =
      run_with_editor("set conf a", "x = 2", () => edit_by_hand(style, "x = ", "x=  ")) else return

    // The update was refused, or else it was finished before the edit.
    body = if outcome.exit_code == 0 { "x = 2" } else { "x = 1" }
    expect outcome.exit_code is 0 | 3
    expect read_file("conf") == written("a", body).replace("x = ", "x=  ")
    expect hidden_files() == []
  })
}

test "a hand edit at any moment of a rename is kept, and still noticed" with scenarios {
  style = each(SaveStyle.all)
  with_conf(written("a", "x = 1"), () => {
    outcome = run_with_editor("rename conf a b", "", () => edit_by_hand(style, "x = 1", "x = 2"))
      else return

    // The rename was refused, or else it was finished before the edit.
    name: Text = if outcome.exit_code == 0 { "b" } else { "a" }
    expect outcome.exit_code is 0 | 3
    expect read_file("conf") == written(name, "x = 1").replace("x = 1", "x = 2")
  })
}

test "a file that's created at any moment of its first update isn't overwritten" with scenarios {
  with_conf("", () => {
    outcome = run_with_editor("set new a", "x = 1", () => main_host()
        .run_function(() => { io.append_lines("new", "mine\n") }))
      else return

    a = written("a", "x = 1")
    expect outcome.exit_code == 0
    expect read_file("new") == "mine\n{a}" or read_file("new") == "{a}mine\n"
    expect hidden_files() == []
  })
}

test "text that's deleted with its file at any moment of an update doesn't come back"
    with scenarios {
  with_conf("top\n", () => {
    outcome = run_with_editor("set conf a", "x = 1", () => main_host()
        .run_function(() => { io.remove("conf") }))
      else return

    // The file is missing if the update was finished first.
    expect outcome.exit_code == 0
    expect read_file("conf") is none or read_file("conf") == written("a", "x = 1")
    expect hidden_files() == []
  })
}
