// The example that README.md begins with.
import test_tabs { css, open_tab }
import ./helpers { time_shown, watch }

with test_tabs

test "README.md's example runs as it's shown" {
  set_time_limit(120s)
  tab = open_tab("/")
  tab.set_frame_rate(4)
  expect time_shown(tab) == "11:05:00"
  expect tab.texts(css(".ending b")) == ["31 tiles", "3.6 kg", "14:52", "$1,363"]

  tab.click("Doubtful tile A11")
  expect time_shown(tab) == "08:12:00" and tab.has_text(css("#story"), "Dev’s patch")
  expect tab.texts(css("#story li :is(strong, .remark)"))
    == ["Saw trip with 3 tiles", "12 min 10 s lost, 6 min 40 s of it queuing"]

  watch(tab)
  expect time_shown(tab) == "08:32:30"
  expect tab.texts(css("#tiler-1 :is(.age, .limit)"))[2..]
    == ["20 min 30 s", "past its 20 min limit"]

  tab.click("Cuts beforehand")
  expect tab.texts(css(".ending b")) == ["8 tiles", "2.6 kg", "14:31", "$778"]
}
