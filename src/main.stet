// The command. It reads a register, asks the library one question, and prints the answer.
import cli
import io
import system
import time { Date }
import zone
import ./refusal { Refusal }
import ./register { Mistake, Register }
import ./report

// Says what custodians allow of their recordings, from a register of their wishes.
type Command =
  | check(register: cli.File, Day)  // look for mistakes, and list lines worth a second look
  // list open and closed stretches
  | available(register: cli.File, recording: Text, purpose: Text, Day)
  | recall(register: cli.File, Day)  // list the copies that have to come back
  | uses(register: cli.File, Day)    // list what each community has said about each use

data Day {
  on: Date?,  // answer for this day, and not today
}

Command is cli.Cli
Day is cli.Cli { on as "--on DATE" }

// Today is the local date. In Vanuatu, UTC's is yesterday's until 11 in the morning.
fn Day.date(self) -> Date {
  @on else zone.local(system.time_zone()).to_local(Clock.now()).date
}

fn load(register: cli.File) -> Register { Register.read(io.read_text(register.path())) }

fn answer(command: Command) -> Text {
  match command {
    :check(register, day) => report.check_report(load(register), day.date())
    :available(register, recording, purpose, day) =>
      report.availability_report(load(register).history.on(day.date()), recording, purpose)
    :recall(register, day) => report.recall_report(load(register).history.on(day.date()))
    :uses(register, day) => report.uses_report(load(register).history.on(day.date()))
  }
}

fn report_error(exit_code: u8, message: Str) -> u8 {
  io.report(exit_code, "custodians: {system.unquoted_line(message)}")
}

fn main() -> u8 {
  command = cli.read<Command>("custodians") catch e { return cli.report(e) }
  text = answer(command) catch e {
    return match e {
      Mistake(mistake) => report_error(1, "{mistake}")
      Refusal(refusal) => report_error(1, "{refusal}")
      io.Error(error) => report_error(2, "{error}")
      zone.UnknownZone(_) => report_error(2, "the time zone isn't known, so give a date with --on")
    }
  }

  io.with_stdout(add => add(text)) catch e {
    return report_error(3, "the output is incomplete: {e.text()}")
  }

  0
}
