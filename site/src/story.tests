// Selecting a doubtful tile and reading its story, the table of those tiles, and the diary.
import test_tabs { BrowserTab, css, open_tab, wait }
import ./helpers {
  attributes, explain, go_to, laptop, open_job, save_from_another_tab, time_shown, watch,
}
import ./rules/job { Job, Tiler, WhatIf }
import ./sample_jobs { overnight_job }

with test_tabs

test "selecting a doubtful tile jumps to the delay behind it" {
  tab = open_tab("/")
  tab.click("Play")
  tab.click("Doubtful tile E2")
  wait(1s)
  expect time_shown(tab) == "09:10:27" and tab.texts(css(".doing"))[0] == "On the phone"
  expect tab.is_focused(css("#story"))

  // The patch was ready at 08:58:52, and the tile was down at 09:28:00.
  expect tab.texts(css(".verdict"))
    == ["Its patch had lain uncovered for 29 min 8 s. The limit is 20 min."]
  expect tab.texts(css("#story time")) == ["08:58", "09:10", "09:18", "09:28"]
  expect tab.texts(css(".remark")) == ["14 min lost"]

  // E2's corner is at (400, 1600), and the middle of the line is 16 mm outside it.
  expect attributes(tab, ".selection", ["x", "y"]) == ["384", "1584"]
  expect attributes(tab, ".lane:first-child .cause", ["x", "width"]) == ["33027", "840"]
}

test "a tile on an old bucket leads back to the delivery, an hour before" {
  tab = open_tab("/")
  tab.click("End of the day")
  tab.click("Doubtful tile H13")
  expect time_shown(tab) == "10:51:11"
  expect tab.texts(css(".verdict"))
    == ["Its bucket had stood for 121 min 11 s. The limit is 120 min."]
  tab.click(css("#story li:first-child button"))
  expect time_shown(tab) == "09:47:23"
  tab.click("Close the story")
  expect tab.count(css("#story, .selection, .cause")) == 0
}

test "watching it happen stops as the tile is laid, and Play then goes on" {
  tab = open_tab("/")
  tab.click("Doubtful tile A11")
  expect tab.texts(css(".remark")) == ["12 min 10 s lost, 6 min 40 s of it queuing"]
  tab.click("Watch it happen")
  wait(2s)
  tab.click("Watch it happen")
  wait(8s)
  expect time_shown(tab) == "08:32:30" and tab.is_visible("Doubtful tile A11")
  tab.click("Play")
  wait(1s)
  expect time_shown(tab).starts_with("08:36")
}

test "the diary lists what has begun, newest first" {
  tab = open_tab("/")
  go_to(tab, 8, 37)
  expect tab.texts(css(".diary li")) == [
    "08:36 Marta: Spreading for 9 tiles",
    "08:12 Marta: Saw trip with 8 tiles",
    "08:12 Dev: Saw trip with 3 tiles",
    "08:08 Marta: Spreading for 9 tiles",
    "08:08 Dev: Spreading for 9 tiles",
    "08:00 Marta: Mixing 22.0 kg",
  ]
}

test "the table lists the day's doubtful tiles, even those that aren't laid yet" {
  tab = open_tab("/")
  tab.click("Start of the day")
  first_row = css("tbody tr:has([aria-label='Explain tile A11']) > *")
  expect tab.texts(css(".row-link"))[..4] == ["A11", "B7", "B11", "B8"]
  expect tab.texts(first_row)
    == ["A11", "08:32", "Dev", "Saw trip with 3 tiles, at 08:12", "24 min 30 s", "20 min 30 s"]
  expect tab.texts(css("tbody strong"))[..2] == ["20 min 30 s", "21 min 10 s"]
  tab.click("Explain tile B7")
  expect time_shown(tab) == "08:12:00" and tab.texts(css("#story h2")) == ["Tile B7"]
}

test "the table still has rows when a better day has fewer pages" {
  tab = open_tab("/")
  tab.click("Next page")
  tab.click("Play: Both precautions at 20 °C")
  expect tab.count(css(".row-link")) == 4
}

test "a story starts with the spreading only if the patch was too large" {
  tab = open_tab("/")
  tab.click("Doubtful tile B7")
  expect tab.texts(css("#story li"))[0] == "08:12 Marta’s patch is ready"
  save_from_another_tab(tab, Job { patch_limit_minutes: 13 })
  go_to(tab, 9, 0)
  tab.click("Doubtful tile D4")
  expect time_shown(tab) == "08:36:22"
  expect tab.texts(css("#story time")) == ["08:36", "08:40", "08:53", "08:54"]
  expect tab.texts(css(".remark")) == ["More than could be covered in time"]
}

// Dev's bucket was ready at 11:56:19 and his patch at 13:07:42, and I14 was down at 13:25:06.
test "a tile that was late by both clocks has both marks, and the story of the first to run out" {
  tab = open_tab("/")
  tab.click("Warmer air")
  tab.click("End of the day")
  expect ["path", "circle"].map(shape => tab.count(css("[data-tile=I14] {shape}.mark"))) == [1, 1]
  tab.press_in("Doubtful tile I14", "enter")
  expect tab.texts(css(".verdict")) == [
    "Its bucket had stood for 88 min 47 s. The limit is 84 min.",
    "Its patch had lain uncovered for 17 min 24 s. The limit is 14 min.",
  ]

  story = tab.texts(css("#story li"))
  expect story[0] == "11:56 Dev’s bucket is ready" and story[1].ends_with("Lunch break 40 min lost")
  expect story[2..] == ["13:20 The bucket reaches its limit", "13:25 I14 is laid, and looks fine"]
  expect tab.texts(css("#story .reached")) == story[..2]
  expect tab.texts(css(".doing"))[1] == "Lunch break"
  expect [1, 2].map(lane => tab.count(css(".lane:nth-child({lane}) .cause"))) == [0, 1]
}

test "a switch closes the story, even of a tile that's doubtful on both days" {
  tab = open_tab("/")
  tab.click("Explain tile B7")
  expect tab.count(css("#story")) == 1
  tab.click("Warmer air")
  expect tab.count(css("#story")) == 0 and tab.is_visible("Explain tile B7")
}

test "the hint changes as the first doubtful tile goes down" {
  tab = open_tab("/")
  go_to(tab, 8, 32, seconds: 29)
  expect tab.texts(css(".hint")) == ["Nothing is at risk yet. Play on, and watch the clocks."]
  go_to(tab, 8, 32, seconds: 30)
  expect tab.texts(css(".hint")) == ["Select a red tile to jump to the delay behind it."]
}

test "the hint doesn't ask for a red tile while the risk is hidden" {
  tab = open_tab("/")
  tab.click("Show risk")
  expect tab.texts(css(".hint"))
    == ["This is the floor as the crew sees it. Turn on Show risk to see more."]
}

test "the hint asks for a red tile just when the plan has one to select" {
  tab = open_tab("/")
  if each(false, true) { tab.click("Show risk") }
  if each(false, true) { tab.click("Cuts beforehand") }
  for hours in 8..=14 {
    go_to(tab, hours, 30)
    expect tab.has_text(css(".hint"), "red tile") == (tab.count(css(".drawing .doubtful")) > 0)
  }
}

test "a story that blames a saw trip also says that the patch was too big" {
  tab = open_tab("/")
  tab.click("Warmer air")
  tab.click("Doubtful tile C8")
  expect time_shown(tab) == "08:12:00"
  expect tab.texts(css("#story li strong")) == ["Saw trip with 8 tiles"]
  expect tab.texts(css(".too-big"))
    == ["The patch was also too big: steady work alone overran its limit by 42 s."]
}

data Explanation { story: Text, too_big: List<Text>, in_table: Text }

// Selects a tile, and reads its whole story, what that adds about a size, and its row's delay.
fn explanation_of(tab: BrowserTab, tile: Str) -> Explanation {
  explain(tab, tile)
  Explanation {
    story: tab.texts(css("#story"))[0],
    too_big: tab.texts(css(".too-big")),
    in_table: tab.texts(css("tr:has([aria-label='Explain tile {tile}']) > :nth-child(4)"))[0],
  }
}

test "the story and the table name a patch's size if steady work passed its limit, and not on it" {
  tab = open_tab("/")
  tab.click("Warmer air")
  on_the_limit = explanation_of(tab, "B12")
  expect on_the_limit.too_big == [] and on_the_limit.in_table == "Saw trip with 3 tiles, at 08:12"
  past = explanation_of(tab, "A13")
  expect past.too_big
    == ["The patch was also too big: steady work alone overran its limit by 2 min 4 s."]
  expect past.in_table == "Saw trip with 3 tiles, at 08:12, and the patch was too big by 2 min 4 s"
}

test "they name the bucket's size if its clock is blamed, and don't repeat a size that's blamed" {
  patch = explanation_of(open_job(Job { patch_limit_minutes: 13 }), "D4")
  expect patch.too_big == [] and patch.in_table == "Spreading for 9 tiles, at 08:36"
  tab = open_job(Job { bucket_limit_minutes: 60 })
  bucket = explanation_of(tab, "D11")
  expect bucket.too_big
    == ["The bucket was also too big: steady work alone overran its limit by 3 min 57 s."]
  expect bucket.in_table
    == "Saw trip with 3 tiles, at 08:12, and the bucket was too big by 3 min 57 s"
  expect time_shown(tab) == "08:12:00"
}

const slow_dev = Job {
  crew: [
    Tiler { id: 1, name: "Marta", lay_seconds: 100 },
    Tiler { id: 2, name: "Dev", lay_seconds: 300 },
  ],
  patch_tiles: 2,
  patch_limit_minutes: 5,
}

fn expect_the_laying_blamed(story: Str, seconds: Int) {
  expect story.ends_with("Laying this tile alone took {seconds} s longer than the patch’s limit.")
  expect not story.contains("too big") and not story.contains("More than could be covered in time")
}

test "a patch of one tile isn't called too big" {
  set_time_limit(120s)
  tab = open_job(slow_dev, window: laptop)
  tab.click("Smaller patches")
  (tile, time, seconds, cause) = each(
    ("B9", "08:09:20", 21, "Saw trip with 1 tile, at 08:09"),
    ("A11", "08:40:44", 24, "Spreading for 1 tile, at 08:40"),
  )

  shown = explanation_of(tab, tile)
  expect time_shown(tab) == time
  expect_the_laying_blamed(shown.story, seconds)
  expect shown.in_table == "{cause}, and laying it alone took {seconds} s too long"
  expect tab.texts(css(".ending b")) == ["112 tiles", "41.6 kg", "22:07", "$3,809"]
}

test "a larger patch is only called too big for a tile whose own laying was within the limit" {
  set_time_limit(120s)
  tab = open_job(slow_dev, window: laptop)
  expect_the_laying_blamed(explanation_of(tab, "A11").story, 24)

  // This one takes exactly the limit.
  on_the_limit = explanation_of(tab, "D14").story
  expect on_the_limit.contains("More than could be covered in time")
  expect on_the_limit.ends_with("D14 is laid, and looks fine")
  expect explanation_of(tab, "L13").story
    .ends_with("The patch was also too big: steady work alone overran its limit by 3 min 30 s.")
}

test "a bucket that was too large is blamed on its mixing, and the story adds nothing to that" {
  tab = open_job(Job { bucket_limit_minutes: 60 }, what_if: WhatIf { cuts_beforehand: true })
  tab.press("n")
  expect tab.texts(css("#story h2")) == ["Tile D12"] and time_shown(tab) == "08:43:20"
  expect tab.texts(css(".verdict")) == ["Its bucket had stood for 60 min 8 s. The limit is 60 min."]
  expect tab.texts(css("#story li")) == [
    "08:43 Mixing 22.0 kg More than could be used in time",
    "08:51 Dev’s bucket is ready",
    "09:51 The bucket reaches its limit",
    "09:51 D12 is laid, and looks fine",
  ]

  shown = explanation_of(tab, "D12")
  expect shown.story.ends_with("D12 is laid, and looks fine")
  expect shown.in_table == "Mixing 22.0 kg, at 08:43"
  expect tab.texts(css(".ending b")) == ["53 tiles", "24.6 kg", "14:30", "$1,936"]
}

// A10 takes 312 s to lay, which is longer than the patch's limit.
test "a tile's own laying isn't blamed if its bucket ran out first" {
  set_time_limit(120s)
  tab = open_job(Job { ..slow_dev, bucket_limit_minutes: 20 })
  shown = explanation_of(tab, "A10")
  expect time_shown(tab) == "08:09:40"
  expect tab.texts(css(".verdict strong")) == ["21 min 37 s", "5 min 12 s"]
  expect not shown.story.contains("Laying this tile alone") and not shown.story.contains("too big")
  expect shown.in_table == "Saw trip with 2 tiles, at 08:09"
}

test "watching a patch's last tile stops with no patch clock, and the story has the reading" {
  tab = open_job(Job {})
  tab.click("Doubtful tile E2")
  watch(tab)
  expect time_shown(tab) == "09:28:00" and tab.texts(css(".doing"))[0] == "Spreading for 4 tiles"
  expect tab.texts(css(".age"))[..2] == ["80 min 00 s", "–"]
  expect tab.texts(css(".detail"))[1] == "No open patch"
  expect tab.texts(css(".verdict strong")) == ["29 min 8 s"]
  go_to(tab, 9, 27, seconds: 59)
  expect [".age", ".detail", ".limit"].map(part => tab.texts(css(part))[1])
    == ["29 min 07 s", "1 tile to go", "past its 20 min limit"]
}

test "the table sorts by a clock's reading, and N still goes by the order of laying" {
  tab = open_tab("/")
  heading = css("th button", text: "Patch uncovered")
  tiles_and_readings = css("tbody tr > :is(:first-child, :last-child)")
  tab.click(heading)
  expect tab.texts(tiles_and_readings)[..6]
    == ["H13", "2 min 7 s", "G12", "3 min 50 s", "H12", "5 min 50 s"]
  tab.click(heading)
  expect tab.texts(tiles_and_readings)[..6]
    == ["B13", "30 min 21 s", "E2", "29 min 8 s", "A13", "28 min 14 s"]
  tab.press("n")
  expect tab.texts(css("#story h2")) == ["Tile A11"]
}

test "a story's times say which day they're on, after midnight" {
  set_time_limit(120s)
  tab = open_job(overnight_job)
  tab.press("p")
  expect tab.texts(css("#story h2")) == ["Tile T26"] and time_shown(tab) == "day 2, 05:09:30"
  expect tab.texts(css("#story time"))
    == ["day 2, 05:04", "day 2, 05:09", "day 2, 05:24", "day 2, 05:26"]
}

test "an entry in the diary pauses the replay at its time, and selects nothing to watch" {
  tab = open_tab("/")
  go_to(tab, 8, 37)
  tab.click("Play")
  tab.click("08:12 Dev: Saw trip with 3 tiles")
  for presses_w in [false, true] {
    if presses_w { tab.press("w") }
    wait(1s)
    expect time_shown(tab) == "08:12:00" and tab.texts(css(".play")) == ["Play"]
    expect tab.count(css("#story")) == 0
  }
}
