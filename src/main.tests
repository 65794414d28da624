// Runs the real main on a simulated machine. This file tests the command line and the output
// stream, and the files in command/ test the answers, by subject.
import server/scenarios { CommandResult, run_command, start_command, write_file }
import ./command/registers { sample_register }

// Runs the scene on a machine that has the command, and this text in a file named register.
pub fn with_register(register: Str, scene: fn()) {
  scenarios.run(main, autostart: false, () => {
    write_file("register", register)
    scene()
  })
}

// The command prints just these lines, and exits with 0.
pub fn expect_output(register: Str, arguments: Str, lines: Str) {
  with_register(register, () => {
    expect run_command(arguments) == CommandResult { stdout: "{lines}\n" }
  })
}

test "the day is today unless another is given" with scenarios {
  with_register(sample_register, () => {
    expect run_command("available register tape-14 skul").stdout.contains("on 2027-03-01\n")
  })
}

test "a wrong question or a missing file is reported" with scenarios {
  with_register(sample_register, () => {
    expect run_command("available register tape-15 skul")
      == CommandResult { exit_code: 1, stderr: "custodians: there's no recording named tape-15\n" }
    expect run_command("available register tape-14 film")
      == CommandResult { exit_code: 1, stderr: "custodians: Highlands has no such term as film\n" }
    expect run_command("check x")
      == CommandResult { exit_code: 2, stderr: "custodians: \"x\": no such file or folder\n" }
    expect run_command("available register tape-14 skul --on soon").exit_code == 2
    expect run_command("--help").stdout.contains("usage")
  })
}

test "a control character doesn't reach the terminal in what available prints" with scenarios {
  with_register(sample_register.replace("at the clinic", "\u{1b}[2A"), () => {
    expect run_command("available register tape-14 redio").stdout.contains("(ask \u{fffd}[2A)")
  })
}

test "a control character doesn't reach the terminal in a recall list or a mistake" with scenarios {
  with_register(sample_register.replace("Island Radio", "\u{1b}[2A"), () => {
    expect run_command("recall register --on 2025-09-20").stdout.contains("from \u{fffd}[2A\n")
  })

  with_register("\u{1b}[2A", () => {
    expect run_command("check register").stderr
      == "custodians: line 1: \\x1b[2A isn't a kind of line\n"
  })
}

test "a reader that goes away ends the tool with 141" with scenarios {
  with_register(sample_register, () => {
    process = start_command("check register")
    process.close_output()
    expect process.wait_for_exit(1m) == 141
  })
}
