// Runs tasks that follow scripts, for the tests of which source waits for which task.

import rounds { Plan, Source }
import sim
import tasks
import ./backend { Name, Task, fetch, sorted_timeline }

// The waits that a task makes, one after another.
pub type Script = List<List<(Name, Int)>>

pub fn source(name: Name, leads_to: [Name] = []) -> Source<Name> {
  Source { name, max_delay: forever, leads_to }
}

// The tasks first ask in the order of `scripts`. Another counts as running until `running_for`.
pub fn play_scripts(sources: [Source<Name>], scripts: [Script], running_for: Duration = 0s) {
  sim.set_max_delay(0ms)
  _ = rounds.run(
    Plan.new(sources),
    fetch,
    (edit task: Task) => task.all(
      parent => parent.map(scripts, (child, script) => {
        for wanted in script { _ = child.load_all(wanted) }
      }),
      _ => if running_for > 0s { _ = tasks.sleep(running_for) },
    ),
  )
}

// Plays the scripts for every order of the sources. Returns the requests by time, and then by name.
pub fn requests(sources: [Source<Name>], scripts: [Script]) -> List<Text> {
  var left = copy sources, declared = List<Source<Name>>()
  while not left.is_empty() { declared.push(left.remove(each(0..left.size))) }
  play_scripts(declared, scripts)
  sorted_timeline()
}

// The first task is upstream of users and needs ads, and the last is upstream of ads.
pub const readers: List<Script> = [
  [[(:posts, 1), (:ads, 1)], [(:users, 1)]],
  [[(:users, 2)]],
  [[(:campaigns, 1)], [(:ads, 2)]],
]
