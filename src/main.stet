// The command line of `scars`. Only this module and reading.stet read or write anything.
import cli
import io
import system
import ./invent { LotSize, invent_wafer }
import ./parser { InvalidInput, Parser }
import ./reading { read_file }
import ./report
import ./batch { Batch }
import ./wafer { Grid }
import ./watchlist { Unwatchable }

// Groups wafers with the same pattern of failed dies, and ranks the machines that they share.
type Command =
  // report on the wafers in the files, or on standard input
  | find(files: List<cli.File>, report.Options)
  | invent(Invent)  // print wafers from an invented plant

data Invent {
  wafers: Count = 200,  // how many wafers
  across: Side = 27,    // how many dies from edge to edge
  seed: Int = 1,        // the same seed gives the same wafers
  lot_size: LotSize?,   // send the wafers through the plant in lots of N
}

type Count = Int where it >= 1
type Side = Int where 1 <= it <= 65_535  // The positions of a grid are numbered in 32 bits.

Command is cli.Cli
Invent is cli.Cli

type Failure = invalid_input(Text) | invalid_option(Text) | read_failed(Text) | write_failed(Text)

// Reads standard input if there's no file.
fn parse_file(edit parser: Parser, file: cli.File?) {
  read_file(edit parser, file?.path()) catch e {
    name = file?.text() else "standard input"
    fail match e {
      InvalidInput(at) => Failure.invalid_input("{name}, line {at.line_number}: {at.message}")
      io.Error(reason) => Failure.read_failed("{reason}")
    }
  }
}

fn read_batch(files: [cli.File]) -> Batch {
  var parser = Parser()
  if files.is_empty() { parse_file(edit parser, none) }
  for file in files { parse_file(edit parser, file) }
  parser.finish() else fail Failure.invalid_input("the input has no wafers")
}

fn find_scars(files: [cli.File], options: report.Options) -> Text {
  report.report(read_batch(files), options) catch Unwatchable(refused) {
    fail Failure.invalid_option("can't watch \"{refused.name}\": {refused.reason.message}")
  }
}

fn print_invented(options: Invent, write: fn([u8]) fails io.Error) {
  grid = Grid { width: options.across, height: options.across }
  for index in 0..options.wafers {
    write("{invent_wafer(grid, options.seed, index, options.lot_size).to_text(grid)}\n")
  }
}

fn run(command: Command) {
  io.with_stdout(write => match command {
    :find(files, options) => write(find_scars(files, options))
    :invent(options) => print_invented(options, write)
  }) catch io.Error(e) {
    fail Failure.write_failed("the output is incomplete: {e}")
  }
}

// Prints the message on standard error, with any control characters escaped, and returns the code.
fn report_error(exit_code: u8, message: Str) -> u8 {
  io.report(exit_code, "scars: {system.unquoted_line(message)}")
}

fn main() -> u8 {
  command = cli.read<Command>("scars") catch e { return cli.report(e) }
  run(command) catch failure {
    return match failure {
      :invalid_input(message) => report_error(1, message)
      :invalid_option(message) | :read_failed(message) => report_error(2, message)
      :write_failed(message) => report_error(3, message)
    }
  }

  0
}
