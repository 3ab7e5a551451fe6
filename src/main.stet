import cli
import io
import system
import ./backlog { Room }
import ./cluster { Cluster }
import ./ending { Ending }
import ./report
import ./script
import ./storm { Storm }

// Simulates three machines that keep a log of tremors, and repair it after torn writes and damage.
data Options {
  seed: u64 = 1,  // the same seed gives the same run
  quiet: Bool,    // print only what recovery does, what's lost, and how the run ends
  keep: Room?,    // the sensor keeps up to N tremors, each until it's committed
  command: Command,
}

type Command =
  | play(script: cli.FileOrDash)  // run a script of tremors and faults
  | storm(StormOptions)           // make up tremors and faults from the seed

data StormOptions {
  tremors: Size = 20,  // how many tremors the sensor feels
  faults: Size = 15,   // how many times something is torn, damaged, cut off or powered off
}

Options is cli.Cli { quiet as "-q --quiet", command as "COMMAND" }

fn print_journal(cluster: Cluster, is_quiet: Bool) {
  for line in cluster.journal {
    if not is_quiet or report.is_printed_when_quiet(line.happening) {
      Console.print(report.journal_line(line))
    }
  }
}

fn report_error(message: Str) -> u8 { io.report(2, "tremorlog: {system.unquoted_line(message)}") }

fn main() -> u8 {
  options = cli.read<Options>("tremorlog") catch e { return cli.report(e) }
  var cluster = Cluster(options.seed, options.keep)
  match options.command {
    :play(file) => {
      bytes = io.reader_or_stdin(file.path()).read_all() catch e { return report_error("{e}") }
      text = bytes.utf8() else return report_error("the script isn't UTF-8")
      script.run(text, edit cluster, _ => {}) catch e {
        print_journal(cluster, options.quiet)
        return report_error("line {e.line_number}: {e.problem.message}")
      }
    }
    :storm(size) => {
      storm = Storm { seed: options.seed, tremors: size.tremors, faults: size.faults }
      storm.run(edit cluster, _ => {})
    }
  }

  print_journal(cluster, options.quiet)
  ending = Ending(cluster)
  Console.print("")
  for line in ending.lines { Console.print(line) }
  ending.exit_code
}
