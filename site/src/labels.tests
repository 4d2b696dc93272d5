// The labels along the timeline and round the plan.
import test_tabs { css, open_tab }

with test_tabs

test "the hours of a job that runs past midnight say which day they're on" {
  tab = open_tab("/")
  tab.store(
    :local,
    "job",
    `{"width_cm":800,"depth_cm":600,"tile_cm":30,"crew":[{"id":1,"name":"Al"}]}`,
  )
  expect tab.texts(css(".ending b"))[2] == "day 2, 07:34"
  expect tab.texts(css(".hours span"))[5..] == ["23:00", "02:00 day 2", "05:00 day 2"]
}
