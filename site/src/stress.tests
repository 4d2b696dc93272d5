// Generated jobs, extreme rooms and random presses.
import test_tabs { css, open_tab, wait }
import ./helpers { save_from_another_tab }
import ./rules/crew
import ./rules/job { Job, WhatIf }
import ./rules/ledger { Kilos }
import ./sample_jobs { largest_room, overnight_job, smallest_room }

with test_tabs

test "the mortar and the costs on the page add up, at any time of any job" (job: Job, through: u8) {
  set_time_limit(120s)
  tab = open_tab("/")
  save_from_another_tab(tab, job)
  worked = crew.work(job, WhatIf {})
  now = worked.start() + (worked.finish - worked.start()) * through / 255
  tab.type("Time of day", "{now}")

  shown = tab.texts(css(".balance dd")).filter_map(text => Kilos.read(text.replace(" kg", "")))
  done = worked.shifts.flat_map(shift => shift).filter(task => task.to <= now)
  mixed = done.filter_map(task => if task.activity is :mixing(mortar) { mortar } else { none })
  expect shown[3] == mixed.sum() and shown[3] == shown[0] + shown[1] + shown[2]
  expect tab.count(css(".drawing .tile")) == done.count(task => task.activity is :laying(..))

  // Each replay has its cost, and then the three parts.
  money = tab.texts(css(".twin .figures div:last-child b, .parts dd"))
  dollars = money.filter_map(text => text.replace("$", "").replace(",", "").to_int())
  expect dollars.size == 16 * 4
  for cost in dollars.chunks(4) { expect cost[0] == cost[1..].sum() }
}

test "the largest floor plays, and then gives way to the smallest" {
  tab = open_tab("/")
  save_from_another_tab(tab, largest_room)
  tab.press("p")
  tab.click("Play")
  wait(2s)
  save_from_another_tab(tab, Job { ..smallest_room, crew: overnight_job.crew })
  tab.click("End of the day")
  expect tab.count(css(".drawing .tile")) == 20
}

test "pressing things at random breaks nothing" {
  set_time_limit(120s)
  open_tab("/").run_random_steps(120)
}
