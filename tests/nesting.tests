// Runs inside other runs, as when a source is built on code that also uses this package.

import rounds { Plan, Reply, Source }
import sim
import tasks
import ./backend { Backend, Name, Problem, Recorder, Task, fetch, timeline }

with Backend = Recorder.new()

fn plan() -> Plan<Name> {
  Plan.new([Source { name: Name.users, max_delay: forever }]) catch _ { panic("it's a valid plan") }
}

fn reply_with(keys: [Int], answers: [rounds.Answer<Text, Problem>]) -> Reply<Int, Text, Problem> {
  :mixed(Map.of(List.filled_by(keys.size, at => at), at => (keys[at], answers[at])))
}

fn fetch_by_run(name: Name, keys: [Int]) -> Reply<Int, Text, Problem> {
  reply_with(keys, rounds.run(plan(), fetch, (edit task: Task) => task.load_many(name, keys)))
}

test "a fetch can start a run of its own, with the same plan and types" {
  sim.set_max_delay(0ms)
  expect rounds.run(plan(), fetch_by_run, task => task.load(:users, 1)) == "users 1"
  expect timeline() == ["0ms users [1]"] and Backend.elapsed() == 10ms
}
