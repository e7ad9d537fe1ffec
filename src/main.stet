// The command line. Only this module reads files or prints.
import cli
import io
import system
import ./office { Office }
import ./office_file

// Simulates moving an office's desktops to a new system, and compares rollout plans.
type Command =
  | check(file: cli.File)  // check an office file, and say what's in it

Command is cli.Cli

data BadInput { message: Text }

fn load(file: cli.File) -> Office {
  text = io.read_text(file.path()) catch e { fail BadInput { message: "{e.unquoted()}" } }
  office_file.parse(text) catch e { fail BadInput { message: "{file.setting()}: {e.message}" } }
}

fn run(command: Command) -> Text {
  match command {
    :check(file) => overview(load(file))
  }
}

fn overview(office: Office) -> Text {
  desktops = office.desktops().with_noun("desktop", "desktops")
  departments = office.departments.size.with_noun("department", "departments")
  applications = office.applications.size.with_noun("application", "applications")
  weeks = office.weeks.with_noun("week", "weeks")
  "{desktops}, {departments}, {applications}, {weeks} from {office.start}\n"
}

fn main() -> u8 {
  command = cli.read<Command>("waves") catch e { return cli.report(e) }
  output = run(command) catch e {
    return io.report(2, "waves: {system.unquoted_line(e.message)}")
  }

  io.with_stdout(add => add(output)) catch e { return io.report(3, "waves: output was lost: {e}") }

  0
}
