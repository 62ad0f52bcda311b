// headroom [FILE]
//
// Reads a graph of packet stages, and prints where each entry point's payload should start.
import cli
import io
import system
import ./parse { parse }
import ./pipeline { Mistake }
import ./plan
import ./report

// Chooses where a payload starts in its buffer, so that every path has room and is aligned.
data Options {
  file: cli.FileOrDash?,  // the stages and routes, which are read from standard input by default
}

Options is cli.Cli { file as "FILE" }

pub data Answer { report: Text, warnings: List<Text> }

pub fn answer_for(description: [u8]) -> Answer {
  text = description.utf8() else fail Mistake { line: none, message: "the description isn't UTF-8" }
  pipeline = parse(text)
  plans = plan.plan_all(pipeline)
  Answer { report: report.format(pipeline, plans), warnings: report.warnings(pipeline, plans) }
}

fn main() -> u8 {
  options = cli.read<Options>("headroom") catch e { return cli.report(e) }
  path = if options.file is some(file) { file.path() } else { none }
  description = io.reader_or_stdin(path).read_all() catch e { return io.report(2, "headroom: {e}") }
  answer = answer_for(description) catch mistake {
    place = if mistake.line is some(line) { "line {line}: " } else { "" }
    return io.report(1, "headroom: {system.unquoted_line(place + mistake.message)}")
  }

  // These go first, so that nobody who stops reading the table misses them.
  for warning in answer.warnings { io.print_error("headroom: {warning}") }

  io.with_stdout(add => add(answer.report)) catch e {
    return io.report(3, "headroom: output was lost: {e}")
  }

  0
}
