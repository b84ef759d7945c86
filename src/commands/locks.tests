// Commands that run at the same time, wait for the lock, or are cut short.
import io
import server/scenarios {
  check_all_or_nothing, check_concurrent, main_host, read_file, run_command,
}
import ../helpers { written }
import ../main { refused, with_conf }

table Concurrent | arguments: Str      | input: Str {
  add_a          | "set conf a"        | "a = 1"
  add_b          | "set conf b"        | "b = 1"
  replace        | "set conf old"      | "c = 1"
  remove         | "remove conf old"   | ""
  rename         | "rename conf old a" | ""
  create_a       | "set new a"         | "a = 1"
  create_b       | "set new b"         | "b = 1"
  list           | "list conf"         | ""
  check          | "check conf"        | ""
}

test "two commands at once act as if one ran after the other" (
  first: Concurrent,
  second: Concurrent,
) with scenarios {
  set_time_limit(120s)
  with_conf("top\n{written("old", "c = 0")}", () => {
    check_concurrent(
      first.arguments,
      second.arguments,
      first_input: first.input,
      second_input: second.input,
    )
  })
}

test "an update waits for a lock or an open writer, and then gives up" with scenarios {
  with_conf("top\n", () => {
    lock = main_host().run_function(() => io.lock("./"))
    expect run_command("set conf a --wait 2s")
      == refused(7, "the file's folder was still locked after 2s")
    _ = take lock

    writer = main_host().run_function(() => io.open_to_write("conf"))
    expect run_command("set conf a --wait 2s") == refused(
      7,
      "the file was still busy after 2s: another program is writing it, or it's a mount point",
    )
    _ = take writer
    expect read_file("conf") == "top\n"
    expect run_command("set conf a --wait 0s").exit_code == 0
  })
}

test "rename waits for the lock as long as it's told to" with scenarios {
  with_conf(written("a", ""), () => {
    _lock = main_host().run_function(() => io.lock("./"))
    (option, time) = each(("--wait 2s", "2s"), ("", "30s"))
    expect run_command("rename conf a b {option}")
      == refused(7, "the file's folder was still locked after {time}")
  })
}

test "whatever fails, the file is the old one or the new one" with scenarios {
  set_time_limit(120s)
  command = each("set conf a", "remove conf old", "rename conf old a", "set new a")
  with_conf("top\n{written("old", "c = 0")}", () => check_all_or_nothing(command, input: "a = 1"))
}
