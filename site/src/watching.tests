// What the page shows of a crew who watch the clocks.
import test_tabs { css, open_tab }
import ./helpers { attributes, go_to, open_and_save, time_shown }

with test_tabs

fn pace_of(tiler: Int) -> Text { css(".tiler:nth-of-type({tiler}) [inputmode]") }

test "watching is off at first, and its switch changes the day and keeps the time" {
  tab = open_tab("/")
  expect not tab.is_checked("Watch the clocks")
  tab.click("Watch the clocks")
  expect time_shown(tab) == "11:05:00"
  expect tab.texts(css(".ending dd"))
    == ["0 tiles −31", "17.6 kg +14.0 kg", "14:54 +2 min", "$630 −$733"]
  tab.click("End of the day")
  expect tab.count(css(".drawing .tile")) == 179 and tab.count(css(".drawing .flagged")) == 0
  tab.click("Warmer air")
  expect tab.texts(css(".ending b")) == ["0 tiles", "61.6 kg", "15:56", "$743"]
}

test "the diary and the tiler's task name the clock that forced a scrape or a dump" {
  (is_warmer, hours, minutes, seconds, tiler, task) = each(
    (false, 8, 30, 50, 0, "Scraping up 2.4 kg for the patch’s clock"),
    (false, 8, 31, 10, 1, "Scraping up 0.8 kg for the patch’s clock"),
    (false, 13, 51, 56, 1, "Scraping up 1.1 kg for the bucket’s clock"),
    (true, 9, 31, 25, 1, "Dumping 0.2 kg"),
    (true, 12, 43, 4, 0, "Dumping 6.0 kg for the bucket’s clock"),
    (true, 12, 53, 5, 1, "Dumping 11.2 kg for the bucket’s clock"),
  )
  tab = open_tab("/")
  tab.click("Watch the clocks")
  if is_warmer { tab.click("Warmer air") }
  go_to(tab, hours, minutes, seconds: seconds)
  expect tab.texts(css(".doing"))[tiler] == task
  name = ["Marta", "Dev"][tiler]
  expect tab.texts(css(".diary li"))[0] == "{hours.zero_pad(2)}:{minutes} {name}: {task}"
}

test "a hurried tile is named under its tiler and in the diary, and goes down like any other" {
  tab = open_tab("/")
  for switch in ["Watch the clocks", "Smaller patches"] { tab.click(switch) }
  expect tab.texts(css(".ending b")) == ["0 tiles", "13.6 kg", "15:10", "$628"]
  go_to(tab, 8, 28, seconds: 40)
  expect tab.texts(css(".doing"))[1] == "Hurrying B11 for the patch’s clock"
  expect tab.texts(css(".diary li"))[0] == "08:28 Dev: Hurrying B11 for the patch’s clock"
  expect not tab.has_text(css(".diary"), "Laying")

  go_to(tab, 8, 30, seconds: 5)
  expect tab.count(css(".mortar[data-tile=B11]")) == 1
  expect tab.texts(css(".detail"))[3] == "1 tile to go"
  laid_before = tab.count(css(".drawing .tile"))
  go_to(tab, 8, 30, seconds: 6)
  expect tab.texts(css(".doing"))[1] == "Spreading for 5 tiles"
  expect tab.count(css(".tile[data-tile=B11]")) == 1 and tab.count(css(".drawing .flagged")) == 0
  expect tab.texts(css(".counts dd")) == ["{laid_before + 1} of 179", "0"]
  expect tab.texts(css(".balance dd"))[2] == "0.0 kg"

  // On the timeline it's tiling, and his patch's clock runs on until it's down.
  expect attributes(tab, ".lane:nth-child(2) [x='30520']", ["data-band", "width"])
    == ["tiling", "86"]
  expect tab.count(css(".lane:nth-child(2) .patch[d*='L 30606 ']")) == 1
}

test "a hurry names the bucket's clock if that runs out first" {
  tab = open_and_save([("Air, °C", "23")])
  for switch in ["Watch the clocks", "Smaller patches"] { tab.click(switch) }
  go_to(tab, 13, 30, seconds: 21)
  expect tab.texts(css(".doing"))[0] == "Hurrying L2 for the bucket’s clock"
  expect tab.texts(css(".diary li"))[0] == "13:30 Marta: Hurrying L2 for the bucket’s clock"
  go_to(tab, 13, 31, seconds: 36)
  expect tab.texts(css(".doing"))[0] == "Dumping 1.8 kg for the bucket’s clock"
  expect tab.texts(css(".ending b")) == ["0 tiles", "20.6 kg", "15:04", "$640"]
}

test "a tiler whose allowance is just the limit isn't said to be unable to watch" {
  tab = open_and_save([("Patch limit, min", "5"), (pace_of(2), "250")])
  tab.click("Watch the clocks")
  expect tab.texts(css(".ending b")) == ["0 tiles", "79.6 kg", "22:32", "$1,091"]
  expect tab.count(css(".switches .too-short")) == 0
}

test "a tiler who can't watch is named, and their late tiles are explained" {
  tab = open_and_save([("Patch limit, min", "5"), (pace_of(2), "251")])
  expect tab.count(css(".switches .too-short")) == 0
  tab.click("Watch the clocks")
  expect tab.texts(css(".switches .too-short"))
    == ["The limits are too short for Dev to watch the clocks."]
  expect tab.texts(css(".ending b")) == ["62 tiles", "141.6 kg", "23:21", "$2,748"]
  tab.press("n")
  expect tab.has_text(css("#story"), "Dev’s patch is ready")
}

test "each tiler who can't watch is named, in just the replays where they can't" {
  tab = open_and_save([
    ("Patch limit, min", "5"),
    (pace_of(1), "201"),
    (pace_of(2), "250"),
  ])

  tab.click("Watch the clocks")
  expect tab.count(css(".switches .too-short")) == 0
  tab.click("Warmer air")
  expect tab.texts(css(".switches .too-short"))
    == ["The limits are too short for Marta and Dev to watch the clocks."]

  warm_and_watched = css("article:nth-of-type(n + 5) .twin:last-of-type .too-short")
  expect tab.texts(warm_and_watched) == List.filled(4, tab.texts(css(".switches .too-short"))[0])
  expect tab.count(css(".twin .too-short")) == 4
}
