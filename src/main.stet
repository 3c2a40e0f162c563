// The command line. This is the only module that reads or writes files.
import cli
import cores
import io
import system
import unix { Stderr }
import ./esri { SurveyGrid }
import ./grid { Grid }
import ./heights { Height }
import ./place { Extent }
import ./plan_file
import ./poster
import ./report
import ./simulation
import ./site { Site }
import ./terrain { Terrain }
import ./volcano

// Sends lava flows down a volcano, and finds how often each spot is buried.
type Command =
  | map(MapOptions)        // run the trials, and rank the villages
  | plan(volcano: Int)     // print the plan of the volcano with this seed, to edit
  | heights(volcano: Int)  // print the heights of the volcano with this seed

data MapOptions {
  volcano: Int?,          // make the ground and a plan from this seed
  heights: cli.File?,     // or read the ground, as rows of meters or an ESRI ASCII grid
  plan: cli.File?,        // read the vents, villages and eruption sizes, as JSON
  out: cli.File?,         // save the map here, as SVG
  trials: Trials = 2000,  // how many eruptions to try
  seed: Int = 1,          // chooses the eruptions
}

Command is cli.Cli

MapOptions is cli.Cli {
  volcano as "--volcano SEED"
  heights as "--heights FILE"
  plan as "--plan FILE"
  out as "-o --out FILE"
  trials as "-n --trials N"
}

type Trials = Int where it >= 1, "has to be at least 1"

// Each case holds the message for the user.
type Failure = bad_input(Text) | write_failed(Text)

fn read_text(file: cli.File) -> Text {
  io.read_text(file.path()) catch e { fail Failure.bad_input(e.unquoted()) }
}

// Runs `check` on what came from a file, and puts the file's name on any failure.
fn blaming<T, E: Shown>(file: cli.File, check: fn() -> T fails E) -> T {
  check() catch e { fail Failure.bad_input("{file.text()}: {e}") }
}

// The heights as they were given, before the plan has said where the sea is. A survey grid's gaps
// can only be judged then, so it keeps its file to blame them on.
type GivenGround = rows(Grid<Height>) | survey(SurveyGrid, cli.File)

fn read_ground(file: cli.File) -> GivenGround {
  text = read_text(file)
  if esri.is_survey_grid(text) {
    :survey(blaming(file, () => esri.parse(text)), file)
  } else {
    :rows(blaming(file, () => heights.parse(text)))
  }
}

fn GivenGround.extent(self) -> Extent {
  match self {
    :rows(grid) => Extent.of(grid)
    :survey(grid, _) => Extent.of(grid.heights, grid.placement)
  }
}

fn GivenGround.into_terrain(take self, sea_meters: Height?) -> Terrain {
  match take self {
    :rows(grid) => Terrain(grid, sea_meters)
    :survey(grid, file) => blaming(file, () => Terrain.with_gaps(grid.heights, sea_meters))
  }
}

// Reads the plan in `file` for this ground.
fn with_plan(take ground: GivenGround, file: cli.File) -> Site {
  (text, extent) = (read_text(file), ground.extent())
  plan = blaming(file, () => plan_file.parse(text, extent))
  terrain = ground.into_terrain(plan.sea_meters)
  blaming(file, () => plan.check_on_land(terrain))
  Site { terrain, plan, placement: extent.placement }
}

fn load_site(options: MapOptions) -> Site {
  match (options.volcano, options.heights, options.plan) {
    (some(seed), none, none) => volcano.make(seed)
    (some(seed), none, some(file)) => with_plan(:rows(volcano.make(seed).terrain.heights), file)
    (none, some(heights_file), some(file)) => with_plan(read_ground(heights_file), file)
    else => fail Failure.bad_input("give either --volcano, or --heights and --plan")
  }
}

fn print(text: Str) {
  io.write_stdout(text) catch e { fail Failure.write_failed("the output is incomplete: {e}") }
}

fn print_to_stderr(text: Str) {
  if Stderr.write(text) is :failed(reason) {
    fail Failure.write_failed("the output is incomplete: {reason}")
  }
}

fn refuse_to_overwrite(input: cli.File?, out: cli.File?) {
  (some(source), some(target)) = (input, out) else return
  is_same = io.is_same_file(source.path(), target.path()) catch e {
    fail Failure.write_failed(e.unquoted())
  }

  if is_same {
    fail Failure.bad_input("--out would overwrite {source.text()}")
  }
}

type Abandoned {}

// A new file is tried by starting a save and abandoning it. What exists isn't opened, since it may
// be a pipe.
fn check_can_save(file: cli.File) {
  found = io.stat(file.path()) catch e { fail Failure.write_failed(e.unquoted()) }
  if found?.kind == :folder { fail Failure.write_failed("{file.text()}: it's a folder") }
  if found is not none { return }
  io.save_with(file.path(), _ => fail Abandoned {}) catch failure {
    match failure {
      Abandoned(_) => {}
      io.Error(e) => fail Failure.write_failed(e.unquoted())
    }
  }
}

fn is_standard_output(file: cli.File) -> Bool {
  match file.text() {
    "/dev/stdout" | "/dev/fd/1" => true  // `save` prints to these even if the system lacks them.
    "/dev/null" => false  // That discards the map, even if standard output is discarded too.
    else => io.is_same_file(file.path(), "/dev/stdout") catch e {
      fail Failure.write_failed(e.unquoted())
    }
  }
}

fn save(file: cli.File, text: Str) {
  io.save_or_print(file.path(), add => add(text)) catch e {
    fail Failure.write_failed(e.unquoted())
  }
}

fn run_map(options: MapOptions) {
  // The table and the map show the trials that were asked for, on the volcano that was given.
  claim before simulation.run(terrain, plan, seed, trials, _) {
    seed == options.seed and trials == options.trials and any load_site(_) returned site {
      identical(site.terrain, terrain) and identical(site.plan, plan)
    }
  }

  claim before report.text(_, shown) {
    last simulation.run returned outcome and identical(shown, outcome)
  }

  claim before poster.draw(_, shown, seed) {
    seed == options.seed and last simulation.run returned outcome and identical(shown, outcome)
  }

  site = load_site(options)
  refuse_to_overwrite(options.heights, options.out)
  refuse_to_overwrite(options.plan, options.out)
  if options.out is some(file) { check_can_save(file) }
  is_map_printed = options.out is some(file) and is_standard_output(file)

  outcome = simulation.run(site.terrain, site.plan, options.seed, options.trials, cores.count())
  if options.out is some(file) { save(file, poster.draw(site, outcome, options.seed)) }
  summary = report.text(site.plan, outcome)
  if is_map_printed { print_to_stderr(summary) } else { print(summary) }
}

fn run(command: Command) {
  match command {
    :map(options) => run_map(options)
    :plan(seed) => print(plan_file.format(volcano.make(seed).plan))
    :heights(seed) => print(heights.format(volcano.make(seed).terrain.heights))
  }
}

fn main() -> u8 {
  command = cli.read<Command>("lava") catch e { return cli.report(e) }
  run(command) catch failure {
    return match failure {
      :bad_input(message) => io.report(2, "lava: {system.unquoted_line(message)}")
      :write_failed(message) => io.report(1, "lava: {system.unquoted_line(message)}")
    }
  }

  0
}
