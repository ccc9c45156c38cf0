// Runs the real main on a simulated machine, and spells out the passages that transcripts share.
import server/scenarios { CommandResult, run_command }
import ./main

const participants: List<Text> = ["dispatch", "fuel", "crew"]

pub fn expect_run(input: Str, expected: CommandResult, arguments: Str = "") {
  scenarios.run(main.main, autostart: false, () => {
    expect run_command(arguments, input: input) == expected
  })
}

// In a transcript, a line that begins with "> " is input, and any other is output.
pub fn expect_transcript(transcript: Str) {
  var input = "", stdout = ""
  for line in transcript.lines() {
    if line.strip_prefix("> ") is some(event) { input += "{event}\n" } else { stdout += "{line}\n" }
  }

  expect_run(input, CommandResult { stdout })
}

// The coordinator accepts a proposal. Its three prepares are numbered from `first`.
pub fn proposal(fields: Str, first: Int) -> Text {
  (id, _) = fields.cut(' ')
  "> propose {fields}\nstate coord {id} open\n{sent_to_all("prepare", id, first)}"
}

// In these three, messages are delivered from `first` on, and the next three numbers are sent.
pub fn all_prepare(id: Str, first: Int) -> Text { all_become("prepared", "yes", id, first) }
pub fn all_activate(id: Str, first: Int) -> Text { all_become("active", "ack", id, first) }

pub fn votes_commit(id: Str, first: Int) -> Text {
  votes = for_each_participant(first, (node, number) => "> deliver {number}\nvote {id} {node} yes")
  "{votes}\nstate coord {id} committed\n{sent_to_all("commit", id, first + 3)}"
}

// After this, everyone flies R1, on 80 of fuel and in 50 minutes. The next message is 13.
pub fn first_amendment() -> Text {
  """
    > flight F R0 100 60
    flight F 1
    {proposal("A F 1 R1 80 50", 1)}
    {all_prepare("A", 1)}
    {votes_commit("A", 4)}
    {all_activate("A", 7)}
    > deliver 10
    acked A dispatch
    > deliver 11
    acked A fuel
    > deliver 12
    acked A crew
    """
}

fn sent_to_all(kind: Str, id: Str, first: Int) -> Text {
  for_each_participant(first, (node, number) => "sent {number} coord {node} {kind} {id}")
}

fn all_become(state: Str, reply: Str, id: Str, first: Int) -> Text {
  for_each_participant(first, (node, number) => {
    "> deliver {number}\nstate {node} {id} {state}\nsent {number + 3} {node} coord {reply} {id}"
  })
}

fn for_each_participant(first: Int, lines: fn(Str, Int) -> Text) -> Text {
  List.filled_by(participants.size, at => lines(participants[at], first + at)).join("\n")
}
