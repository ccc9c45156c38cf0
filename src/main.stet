// Reads events from standard input, one a line, and prints the cluster's answers.
import io
import streams
import system
import ./cluster { Cluster }
import ./events

// Why a run ends before its input does.
type Stop = bad_line(Int, events.BadLine) | lost_output

// Every answer so far has been written out before the program reads on, or blames a bad line.
claim before Stdin.read(_) { are_answers_written() }

claim before io.report(code, _) {
  if code == 2 { are_answers_written() }
}

spec fn are_answers_written() -> Bool {
  after Console.print(_) returned _ { Stdout.flush returned :done }
}

// Printing can't fail, so this is where a failed write shows.
fn flush_answers() {
  if Stdout.flush() is :failed(_) { fail Stop.lost_output }
}

fn read_more() -> List<u8>? {
  flush_answers()
  io.read_stdin_chunk()
}

fn answer_events() uses Stdin, Console, Stdout.flush {
  var nodes = Cluster(), lines = streams.LineReader(system.no_limit)
  while lines.next(read_more) {
    // The reader's own `line` would also remove a CR, which has to be reported as a bad byte.
    with_ending = lines.line_with_ending()
    line = with_ending.strip_suffix("\n") else with_ending
    parsed = events.parse(line) catch problem {
      flush_answers()
      fail Stop.bad_line(lines.number, problem)
    }

    event = parsed else continue
    for answer in nodes.apply(event) { Console.print(answer) }
  }
}

pub fn main() -> u8 {
  if not Env.args().is_empty() { return io.report(2, "usage") }

  answer_events() catch Stop(stop) {
    return match stop {
      :bad_line(number, problem) => io.report(2, "line {number}: {problem.name}")
      :lost_output => io.report(101, "The program couldn't write its standard output.")
    }
  }

  0
}
