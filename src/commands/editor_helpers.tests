// Helpers for tests in which another program changes the file during a command.
import io
import sim
import server/scenarios { CommandResult, main_host, run_command }

pub type SaveStyle = in_place | by_rename

// Changes "conf" as an editor does, without the lock.
pub fn edit_by_hand(style: SaveStyle, part: Str, by: Str) {
  main_host().run_function(() => {
    edited = io.read_text("conf").replace(part, by)
    match style {
      :in_place => io.open_to_write("conf").write_at(0, edited)
      :by_rename => io.save("conf", edited)
    }
  })
}

pub fn hidden_files() -> List<Text> {
  main_host().run_function(() => io.list_names(".")).filter(name => name.starts_with("."))
}

pub const most_file_operations = 90

// Runs `editor` just before one of the command's file operations, trying each in turn. Returns none
// if the command had fewer.
pub fn run_with_editor(command: Str, input: Str, editor: concurrent fn()) -> CommandResult? {
  operation = each(1..=most_file_operations)
  (outcome, edited) = sim.pause_at_file_operation(
    operation,
    1m,
    () => run_command(command, input: input),
    _ => editor(),
  )
  if operation == most_file_operations { expect edited is none }
  if edited is none { none } else { outcome }
}
