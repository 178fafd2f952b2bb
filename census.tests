// Returns the count after each event.
fn counts(events: [Event]) -> List<Int> {
  var census = Census.new(), seen = List<Int>()
  for event in events {
    census.record(event)
    seen.push(census.task_count)
  }

  seen
}

test "children count before they start, and the last one hands its place back" {
  parent = tasks.Notify.new()
  expect counts([
    :split(parent, Group { unstarted: 3, max_tasks: 2 }),
    :child_started(parent),
    :child_started(parent),
    :child_ended(parent),
    :child_started(parent),
    :child_ended(parent),
    :child_ended(parent),
    :joined(parent),
  ]) == [2, 2, 2, 2, 2, 1, 1, 1]
}

test "a child that starts after a failure counts again" {
  parent = tasks.Notify.new()
  expect counts([
    :split(parent, Group { unstarted: 5, max_tasks: 5 }),
    :child_started(parent),
    :child_failed(parent),
    :child_started(parent),
    :child_ended(parent),
    :child_ended(parent),
    :joined(parent),
  ]) == [5, 5, 1, 2, 1, 1, 1]
}
