// The command line. Only this module reads files or prints.
import cli
import io
import system
import ./checklist
import ./comparison { Runs }
import ./forecast
import ./office { Office, Plan, Positive }
import ./office_file
import ./rollout
import ./scoreboard
import ./timeline
import ./wording

// Simulates moving an office's desktops to a new system, and compares rollout plans.
type Command =
  | check(file: cli.File)               // check an office file, and say what's in it
  | compare(file: cli.File, Compare)    // compare the plans over many seeded runs
  | forecast(file: cli.File, Forecast)  // forecast each department's dates under one plan
  | play(file: cli.File, Play)          // show one run of one plan, week by week

data Compare {
  seed: Int = 1,     // the seed for the hidden faults
  runs: Runs = 200,  // how many times to play each plan
}

data Forecast {
  plan: Text,        // the plan's name
  seed: Int = 1,     // the seed for the hidden faults
  runs: Runs = 200,  // how many times to play the plan
}

data Play {
  plan: Text,         // the plan's name
  seed: Int = 1,      // the seed for the hidden faults
  run: Positive = 1,  // which of that seed's runs to show
  department: Text?,  // show only this department
}

Command is cli.Cli
Compare is cli.Cli
Forecast is cli.Cli { plan as "--plan NAME" }
Play is cli.Cli { plan as "--plan NAME", department as "--department NAME" }

data BadInput { message: Text }

fn load(file: cli.File) -> Office {
  text = io.read_text(file.path()) catch e { fail BadInput { message: "{e.unquoted()}" } }
  office_file.parse(text) catch e { fail BadInput { message: "{file.setting()}: {e.message}" } }
}

fn run(command: Command) -> Text {
  match command {
    :check(file) => checklist.report(load(file))
    :compare(file, options) => compare(load(file), options)
    :forecast(file, options) => forecast_plan(load(file), options)
    :play(file, options) => play(load(file), options)
  }
}

fn compare(office: Office, options: Compare) -> Text {
  trials = comparison.try_plans(office, options.seed, options.runs)
  runs = options.runs.with_noun("run", "runs")
  title = "{wording.overview(office)}{runs} of each plan, with seed {options.seed}"
  "{title}\n\n{scoreboard.report(trials)}"
}

fn forecast_plan(office: Office, options: Forecast) -> Text {
  // One of the file's plans is refused just if departments times runs is above the limit.
  claim if office.plans.any(plan => plan.name == options.plan) {
    fails == (office.departments.size * options.runs > 10_000_000)
  }

  plan = find_plan(office, options.plan)
  most_runs = forecast.max_outcomes / office.departments.size
  if options.runs > most_runs {
    fail BadInput {
      message: "--runs must be at most {most_runs} for a forecast of this many departments",
    }
  }

  report = forecast.report(office, plan, options.seed, options.runs)
  "{plan.name}: {options.runs.with_noun("run", "runs")} of seed {options.seed}\n\n{report}"
}

fn play(office: Office, options: Play) -> Text {
  plan = find_plan(office, options.plan)
  var title = "{plan.name}: run {options.run} of seed {options.seed}"
  played = if options.department is some(name) {
    title.add(", {name} only")
    rollout.play_department(office, plan, options.seed, options.run, find_department(office, name))
  } else {
    rollout.play(office, plan, options.seed, options.run)
  }

  "{title}\n\n{timeline.report(played, office.settle_days)}"
}

fn find_plan(office: Office, name: Str) -> read Plan {
  office.plans.first_where(plan => plan.name == name) else {
    names = office.plans.map(plan => "\"{plan.name}\"").join(", ")
    fail BadInput { message: "there's no plan \"{name}\". The plans are {names}" }
  }
}

fn find_department(office: Office, name: Str) -> Size {
  office.departments.find_where(department => department.name == name) else {
    names = office.departments.map(department => "\"{department.name}\"").join(", ")
    fail BadInput { message: "there's no department \"{name}\". The departments are {names}" }
  }
}

fn main() -> u8 {
  command = cli.read<Command>("waves") catch e { return cli.report(e) }
  output = run(command) catch e {
    return io.report(2, "waves: {system.unquoted_line(e.message)}")
  }

  io.with_stdout(add => add(output)) catch e { return io.report(3, "waves: output was lost: {e}") }

  0
}
