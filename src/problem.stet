// Why a command didn't do what was asked. Setup scripts tell the reasons apart by their exit codes.

pub table Kind    | exit_code: u8 {
  io_failed       | 1
  bad_input       | 2
  edited          | 3
  clash           | 4
  contradiction   | 5
  damaged         | 6
  busy            | 7
  no_such_section | 8
  no_place        | 8
  output_lost     | 9
  set_aside       | 10
}

pub data Problem { kind: Kind, message: Text }
