// The four switches, "By the end" and the sixteen replays.
import test_tabs { css, open_tab, wait }
import ./helpers { go_to, open_job, switch_on, time_shown }
import ./rules/cost { Cost }
import ./rules/crew
import ./rules/job { Job, Prices, WhatIf }

with test_tabs

test "each switch changes the day, and keeps the time" {
  tab = open_tab("/")
  go_to(tab, 8, 9)
  tab.click("Smaller patches")
  expect tab.texts(css(".doing"))[0] == "Spreading for 5 tiles"
  go_to(tab, 8, 11)
  tab.click("Warmer air")
  expect tab.texts(css(".limit"))[..2] == ["limit 84 min", "limit 14 min"]
  tab.click("Cuts beforehand")
  expect tab.texts(css(".doing"))[0] == "Cutting 52 tiles beforehand"
  expect time_shown(tab) == "08:11:00"
}

test "a card agrees with the end of its own replay" {
  what_if = WhatIf {
    smaller_patches: each(false, true),
    warmer_air: each(false, true),
    cuts_beforehand: each(false, true),
    watches_clocks: each(false, true),
  }

  tab = open_tab("/")
  tab.click("End of the day")
  switch_on(tab, what_if)

  at_risk = crew.work(Job {}, what_if).closing.laid.count(tile => tile.is_flagged)
  cost = "${Cost(crew.work(Job {}, what_if), Prices {}).total().with_commas()}"
  ending = ["{at_risk} tiles", tab.texts(css(".balance dd"))[2], time_shown(tab)[..5], cost]
  expect tab.texts(css("[aria-current=true] b")) == ending and tab.texts(css(".ending b")) == ending
  unwatched = crew.work(Job {}, WhatIf { ..what_if, watches_clocks: false })
  expect tab.count(css("article:has([aria-current=true]) .hollow"))
    == unwatched.closing.flagged().size
  expect tab.count(css(".drawing .flagged")) == at_risk
}

test "the cards say how each day differs from the first" {
  tab = open_tab("/")
  figures = tab.texts(css(".twin:first-of-type .figures dd"))
  expect figures[0..4] == ["31 tiles", "3.6 kg", "14:52", "$1,363"]
  expect figures[4..7] == ["8 tiles −23", "2.6 kg −1.0 kg", "15:00 +8 min"]
  expect figures[8..11] == ["8 tiles −23", "2.6 kg −1.0 kg", "14:31 −21 min"]
  expect figures[16..19] == ["95 tiles +64", "9.6 kg +6.0 kg", "14:46 −6 min"]
  expect tab.texts(css("h4"))[..5] == [
    "As it happened", "Smaller patches", "Cuts beforehand", "Both precautions", "Warmer air alone",
  ]
  expect tab.count(css("article:first-of-type .hollow[x='400'][y='1600']")) == 1
}

test "a card plays its day from the start, and drops the other day's story" {
  tab = open_tab("/")
  tab.click("Doubtful tile E2")
  tab.double_click("Play: Both precautions at 30 °C")
  wait(1100ms)
  expect time_shown(tab).starts_with("08:04") and tab.count(css("#story")) == 0
  expect ["Smaller patches", "Warmer air", "Cuts beforehand"].all(it => tab.is_checked(it))
}

test "a watched ending stands beside its twin, and both have the parts of their costs" {
  tab = open_tab("/")
  expect tab.texts(css(".comparison article:first-of-type :is(h5, dd)")) == [
    "Unwatched", "31 tiles", "3.6 kg", "14:52", "$1,363", "$434", "$154", "$775",
    "Watched", "0 tiles −31", "17.6 kg +14.0 kg", "14:54 +2 min", "$630 −$733", "$460", "$170",
    "$0",
  ]
  expect tab.texts(css(".parts dt"))[..3] == ["Wages", "Mortar", "Lifting"]
  expect tab.count(css(".twin")) == 16 and tab.count(css(".comparison svg")) == 8
}

test "each of the sixteen can be played, and sets the switches to its own" {
  set_time_limit(120s)
  tab = open_tab("/")
  for number in 0..16 {
    twin = ".comparison article:nth-of-type({number / 2 + 1}) .twin:nth-of-type({number % 2 + 1})"
    tab.click(css("{twin} button"))
    switches = ["Watch the clocks", "Smaller patches", "Cuts beforehand", "Warmer air"]
    expect switches.map(it => tab.is_checked(it)) == [1, 2, 4, 8].map(bit => number & bit != 0)
    expect tab.texts(css(".ending dd")) == tab.texts(css("{twin} .figures dd"))
    expect tab.is_visible("Pause") and time_shown(tab).starts_with("08:0")
  }
}

test "a switch that's flipped while playing plays on to the new day's end" {
  tab = open_tab("/")
  go_to(tab, 14, 45)
  tab.click("Play")
  tab.click("Smaller patches")
  wait(6s)
  expect time_shown(tab).starts_with("15:00") and tab.is_visible("Replay")
}

test "the switches and the headings say what changes" {
  tab = open_tab("/")
  expect tab.texts(css(".switch-words .aside"))
    == ["5 tiles, not 9", "30 °C, not 20", "52 cuts, then mix", "scrape up in time"]
  expect tab.texts(css(".comparison h3")) == [
    "At 20 °C a bucket lasts 120 min, and a patch 20 min",
    "At 30 °C a bucket lasts 84 min, and a patch 14 min",
  ]
}

test "each card draws just the tiles that are at risk on its own day" {
  tab = open_tab("/")
  for card in 0..8 {
    what_if = WhatIf {
      smaller_patches: card % 2 == 1,
      cuts_beforehand: card % 4 >= 2,
      warmer_air: card >= 4,
    }

    today = crew.work(Job {}, what_if)
    hollow = ".comparison article:nth-of-type({card + 1}) .hollow"
    late = today.closing.flagged().map(laid => today.floor.tiles[laid.tile])
    squares = late.map(tile => "{hollow}[x='{tile.column * 400}'][y='{tile.row * 400}']")
    expect tab.count(css(hollow)) == late.size and tab.count(css(squares.join(", "))) == late.size
  }
}

// Marta's first patch lay open from 08:12:00 to 08:36:22, which is 174% of 14 minutes.
test "the table and the timeline go by the limits of the warmer air" {
  tab = open_tab("/")
  tab.click("Warmer air")
  expect tab.texts(css("tbody strong"))[..2] == ["14 min 13 s", "14 min 41 s"]
  expect tab.count(css(".lane:first-child [d='M 30360 -100 L 30982 -174 V -100 Z']")) == 1

  // Both first buckets were ready at 08:08, and were still in use 84 minutes later.
  expect tab.count(css(".bucket.over[d^='M 34320 -100']")) == 2
}

test "a figure that a switch doesn't change is called the same" {
  job = Job { bucket_limit_minutes: 300, patch_limit_minutes: 60 }
  (what_if, figures) = each(
    (WhatIf {}, "0 tiles, 1.6 kg, 14:31, $571"),
    (WhatIf { watches_clocks: true }, "0 tiles same, 1.6 kg same, 14:31 same, $571 same"),
    (WhatIf { warmer_air: true }, "2 tiles +2, 1.6 kg same, 14:31 same, $621 +$50"),
  )
  expect open_job(job, what_if: what_if).texts(css(".ending dd")).join(", ") == figures
}
