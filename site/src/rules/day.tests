import ./crew

test "a task is under way, and in the diary, from its first second until its last" {
  today = crew.work(Job {}, WhatIf { watches_clocks: each(false, true) })
  for tiler, shift in today.shifts {
    for task in shift {
      expect today.task_at(tiler, task.from) == task and today.task_at(tiler, task.to - 1) == task
      expect today.task_at(tiler, task.to) != task
      expect today.latest_tasks(task.from, 2).has((tiler, task))
        == (task.activity is not :laying(_, none))
      expect not today.latest_tasks(task.from - 1, 2).has((tiler, task))
    }
  }
}
