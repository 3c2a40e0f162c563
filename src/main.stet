// The command line. This is the only module that reads or writes files.
import cli
import cores
import io
import system
import ./grid { Grid }
import ./heights { Height }
import ./plan { Plan }
import ./report
import ./survey

// Sends lava flows down a volcano, and ranks its villages by how often they're buried.
data Options {
  heights: cli.File,      // the ground, as rows of heights in meters
  plan: cli.File,         // the vents, villages and eruption sizes, as JSON
  trials: Trials = 2000,  // how many eruptions to try
  seed: Int = 1,          // chooses the eruptions
}

Options is cli.Cli {
  heights as "--heights FILE", plan as "--plan FILE", trials as "-n --trials"
}

type Trials = Int where it >= 1, "has to be at least 1"

// Each case holds the message for the user.
type Failure = bad_input(Text) | write_failed(Text)

fn read_text(file: cli.File) -> Text {
  io.read_text(file.path()) catch e { fail Failure.bad_input(e.unquoted()) }
}

fn read_heights(file: cli.File) -> Grid<Height> {
  text = read_text(file)
  heights.parse(text) catch e { fail Failure.bad_input("{file.text()}: {e}") }
}

fn read_plan(file: cli.File, ground: Grid<Height>) -> Plan {
  text = read_text(file)
  plan.parse(text, ground) catch e { fail Failure.bad_input("{file.text()}: {e}") }
}

fn print(text: Str) {
  io.write_stdout(text) catch e { fail Failure.write_failed("the output is incomplete: {e}") }
}

fn run(options: Options) {
  ground = read_heights(options.heights)
  chosen_plan = read_plan(options.plan, ground)
  outcome = survey.run(ground, chosen_plan, options.seed, options.trials, cores.count())
  print(report.text(chosen_plan, outcome))
}

fn main() -> u8 {
  options = cli.read<Options>("lava") catch e { return cli.report(e) }
  run(options) catch failure {
    return match failure {
      :bad_input(message) => io.report(2, "lava: {system.unquoted_line(message)}")
      :write_failed(message) => io.report(1, "lava: {system.unquoted_line(message)}")
    }
  }

  0
}
