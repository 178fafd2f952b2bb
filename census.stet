// Counts a run's tasks, so that the scheduler can tell when all of them are waiting for answers.
//
// While a task waits for its children, they count in its place. The count changes before they
// start, and the last one to end hands its place back to the parent. So there's no moment between
// the two at which the run looks quiet, whatever order the tasks are scheduled in.

import tasks

// A task is known by the key that wakes it. It has at most one group of children at a time.
pub type TaskId = tasks.Notify

// The events of a group name its parent.
pub type Event =
  | split(TaskId, Group)
  | child_started(TaskId)
  | child_failed(TaskId)
  | child_ended(TaskId)
  | joined(TaskId)
  | stepped_aside
  | returned

pub data Group { unstarted: Int, running: Int = 0, max_tasks: Int }

pub type Census { pub readonly task_count: Int, groups: Map<TaskId, Group> }

pub fn Census.new() -> Census { Census { task_count: 1, groups: Map() } }

pub fn Census.record(edit self, event: Event) {
  // The count never drifts. Apart from what the groups add, only stepping aside changes it.
  claim match event {
    :stepped_aside => @base_count() == (old self).base_count() - 1
    :returned => @base_count() == (old self).base_count() + 1
    :split(parent, _) => (old @groups).has(parent) or @base_count() == (old self).base_count()
    else => @base_count() == (old self).base_count()
  }

  // A group is kept from its split until it's joined.
  claim every task: TaskId {
    @groups.has(task) == match event {
      :split(parent, _) => task == parent or (old @groups).has(task)
      :joined(parent) => task != parent and (old @groups).has(task)
      else => (old @groups).has(task)
    }
  }

  match event {
    :split(parent, group) => {
      @task_count += group.extra_tasks()
      @groups[parent] = group
    }
    :child_started(parent) => @change_group(parent, (edit group) => {
      group.unstarted = max(group.unstarted - 1, 0)
      group.running += 1
    })
    // A failure skips the children that haven't started. One whose task had been made may still
    // start, and counts again if it does.
    :child_failed(parent) => @change_group(parent, (edit group) => group.unstarted = 0)
    :child_ended(parent) => @change_group(parent, (edit group) => group.running -= 1)
    :joined(parent) => {
      group = @groups.swap_remove(parent) else panic("a group is joined once")
      @task_count -= group.extra_tasks()
    }
    :stepped_aside => @task_count -= 1
    :returned => @task_count += 1
  }
}

fn Census.change_group(edit self, parent: TaskId, change: fn(edit Group)) {
  edit group = @groups.get(parent) else panic("a child runs before its group is joined")
  before = group.extra_tasks()
  change(edit group)
  @task_count += group.extra_tasks() - before
}

// How many more tasks a group counts for than its parent did. A child that's waiting for its turn
// under `max_tasks` doesn't count, since it can't start until another ends.
fn Group.extra_tasks(self) -> Int { max(min(@unstarted + @running, @max_tasks), 1) - 1 }

// What the count would be if no task had any children.
spec fn Census.base_count(self) -> Int {
  @task_count - @groups.values().sum(group => spare_places(group))
}

// The children that could be running at once, less the one that has their parent's place.
spec fn spare_places(group: Group) -> Int {
  left = group.unstarted + group.running
  if left <= 1 or group.max_tasks <= 1 {
    0
  } else if left <= group.max_tasks {
    left - 1
  } else {
    group.max_tasks - 1
  }
}
