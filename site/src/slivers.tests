// A doubtful tile can be seen and pressed on the plan, however thin it is.
import test_tabs { css, open_tab }
import ./helpers { time_shown }

with test_tabs

test "a doubtful sliver at the wall has a mark that leads to its delay" {
  tab = open_tab("/")
  tab.resize(1366, 768)
  tab.store(:local, "job", `{"width_cm":601}`)
  tab.click("End of the day")
  marks = tab.bounding_boxes(css(".drawing .doubtful"))
  expect marks.count(box => min(box.width, box.height) >= 12.0) == 29
  tab.click("Doubtful tile D16")
  expect time_shown(tab).starts_with("08:51")
  expect tab.texts(css("#story li strong")) == ["Saw trip with 4 tiles"]
}
