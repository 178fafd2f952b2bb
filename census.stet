// Counts a run's tasks, so that the scheduler can tell when all of them are waiting for answers.
//
// While a task waits for its children, they count in its place. The count changes before they
// start, and the last one to end hands its place back to the parent. So there's no moment between
// the two at which the run looks quiet, whatever order the tasks are scheduled in.

import tasks

// A task is known by the key that wakes it. It has at most one group of children at a time.
pub type TaskId = tasks.Notify

// The events of a group name its parent.
pub type Event =
  | split(TaskId, Group)
  | child_ended(TaskId)
  | joined(TaskId)
  | stepped_aside
  | returned

pub data Group { unfinished: Int, max_tasks: Int }

pub type Census { pub readonly task_count: Int, groups: Map<TaskId, Group> }

pub fn Census.new() -> Census { Census { task_count: 1, groups: Map() } }

pub fn Census.record(edit self, event: Event) {
  match event {
    :split(parent, group) => {
      @task_count += group.extra_tasks()
      @groups[parent] = group
    }
    :child_ended(parent) => {
      edit group = @groups.get(parent) else panic("a child ends before its group")
      before = group.extra_tasks()
      group.unfinished -= 1
      @task_count -= before - group.extra_tasks()
    }
    // Some children may still be unfinished, since a failure skips those that haven't started.
    :joined(parent) => {
      group = @groups.swap_remove(parent) else panic("a group is joined once")
      @task_count -= group.extra_tasks()
    }
    :stepped_aside => @task_count -= 1
    :returned => @task_count += 1
  }
}

// How many more tasks a group counts for than its parent did. A child that's waiting for its turn
// under `max_tasks` doesn't count, since it can't start until another ends.
fn Group.extra_tasks(self) -> Int { max(min(@unfinished, @max_tasks), 1) - 1 }
