// Runs that the adversary makes up, with the harness's checks after every event.
import random
import ./adversary { Adversary }
import ./harness { Run }
import ./protocol { Reason, Role }

// `visit` is given the run and its answers after each event.
fn random_run(seed: u32, length: Int, visit: fn(Run, [Text])) -> ignorable Run {
  var run = Run(), player = Adversary(seed)
  for _ in 0..length {
    answers = run.step(player.next_line())
    player.observe(answers)
    visit(run, answers)
  }

  run
}

// P9, in a random order. The coordinator may be up, down or cut off.
fn expect_consult_settles(take run: Run, role: Role, edit rng: random.Rng) {
  for node in Role.all { run.step("restart {node.name}") }
  run.step(["heal", "split coord"][rng.below(2)])
  if rng.below(2) == 0 { run.step("crash coord") }

  ids = run.left_to_peers(role)
  var pending = run.sent_by("consult {role.name}")
  while not pending.is_empty() {
    pending += run.sent_by("deliver {pending.swap_remove(rng.below(pending.size))}")
  }

  for id in ids { run.expect_settled(id) }
}

test "every answer matches the model's" (seed: u32) {
  random_run(seed, 600, (_, _) => {})
}

test "random faults never break agreement, and everything settles after them" (seed: u32) {
  var run = random_run(seed, 400, (_, _) => {})
  run.expect_recovery()
}

test "a consult in the middle of a random run settles all that a peer isn't prepared for" (
  seed: u32,
) {
  var rng = random.new(seed)
  random_run(seed, 200, (run, _) => {
    role = Role.all[rng.below(3)]
    if not run.left_to_peers(role).is_empty() { expect_consult_settles(run, role, edit rng) }
  })
}

test "the random runs reach every outcome, and amend a flight more than once" {
  var printed = "", highest_revision = 1
  for seed in 0..10 {
    run = random_run(u32(seed), 400, (_, answers) => printed.add(answers.join("\n") + "\n"))
    for _, flight in run.nodes.participants[0].flights {
      highest_revision = max(highest_revision, flight.revision)
    }
  }

  expect highest_revision >= 3
  for reason in Reason.all { expect printed.contains("aborted {reason.name}") }
  for answer in ["already", "refused conflict", "blocked", "ignored", "dropped", "waiting"] {
    expect printed.contains(answer)
  }

  expect printed.contains("\ncaps ") and printed.contains("refused unflyable")
}
