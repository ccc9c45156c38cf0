// Reads events from standard input, one a line, and prints the cluster's answers.
import io
import streams
import system
import ./cluster { Cluster }
import ./events

type BadInput { line_number: Int, problem: events.BadLine }

// Every answer so far has been written out before the program reads on, or blames a bad line.
claim before Stdin.read(_) { are_answers_written() }

claim before io.report(code, _) {
  if code == 2 { are_answers_written() }
}

spec fn are_answers_written() -> Bool {
  after Console.print(_) returned _ { Stdout.flush returned :done }
}

fn answer_events() uses Stdin, Console {
  var nodes = Cluster(), lines = streams.LineReader(system.no_limit)
  while lines.next(() => io.read_stdin_chunk()) {
    // The reader's own `line` would also remove a CR, which has to be reported as a bad byte.
    (line, _) = lines.line_with_ending().cut('\n')
    parsed = events.parse(line) catch problem {
      fail BadInput { line_number: lines.number, problem }
    }

    event = parsed else continue
    for answer in nodes.apply(event) { Console.print(answer) }
  }
}

fn main() -> u8 {
  if not Env.args().is_empty() { return io.report(2, "usage") }

  answer_events() catch BadInput { line_number, problem } {
    return io.report(2, "line {line_number}: {problem.name}")
  }

  0
}
