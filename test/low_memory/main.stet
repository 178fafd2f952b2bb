// Loads 20,000 keys through requests that each hold a buffer while they wait, and fails unless
// every key gets its value or `:crashed`. Its arguments are the size of a request and of its
// buffer, and perhaps a limit on the requests in progress.

import rounds { Plan, Reply, Source }
import tasks

type Name = posts | users
data Down {}
type Task = rounds.Task<Name, Int, Int, Down>
data WrongAnswer { key: Int }

fn fetch(keys: [Int], buffer_size: Size) -> Reply<Int, Int, Down> {
  buffer = List.filled(buffer_size, u8(1))
  _ = tasks.sleep(50ms)
  :found(Map.of(keys, key => (key, key + Int(buffer[key % buffer.size]))))
}

fn main() {
  sizes = Env.args().map(arg => arg.to_int() else panic("each argument is a number"))
  (max_batch, buffer_size) = (sizes[0], sizes[1])
  source = match sizes.get(2) {
    none => Source { name: Name.users, max_delay: 1s, max_batch }
    // With no maximum delay, room that a crash didn't give back would stall the run.
    some(max_in_progress) => Source {
      name: Name.users,
      max_delay: forever,
      max_batch,
      max_in_progress,
    }
  }

  answers = rounds.run(
    Plan.new([source]),
    (_, keys) => fetch(keys, buffer_size),
    (edit task: Task) => task.load_many(:users, List.filled_by(20_000, key => key)),
  )

  for key, answer in answers {
    if answer != :found(key + 1) and answer != :failed(:crashed) { fail WrongAnswer { key } }
  }

  Console.print("{answers.count(answer => answer is :failed(_))} of {answers.size} keys crashed")
}
