// The command line. This is the only module that reads or writes files.
import cli
import io
import ./heights

// Checks a grid of heights, and prints it.
data Options { heights: cli.File }

Options is cli.Cli

fn main() -> u8 {
  options = cli.read<Options>("lava") catch e { return cli.report(e) }
  ground = heights.parse(io.read_text(options.heights.path())) catch e {
    return io.report(2, "lava: {e}")
  }

  io.write_stdout(heights.format(ground)) catch e { return io.report(1, "lava: {e}") }
  0
}
