import test_tabs { css, open_tab }
import ./helpers { attributes, go_to }

with test_tabs

test "no clock runs before the first mix" {
  tab = open_tab("/")
  go_to(tab, 8, 0)
  expect tab.texts(css(".doing")) == ["Mixing 22.0 kg", "Mixing 22.0 kg"]
  expect tab.texts(css(".age")) == ["–", "–", "–", "–"]
  expect tab.texts(css(".totals dd")) == ["0 of 179", "0", "0.0 kg", "0.0 kg", "0.0 kg", "0.0 kg"]
}

// Both buckets were ready at 08:08, and both patches at 08:12. Marta's took 8 half tiles at 0.4 kg
// and a whole one at 0.8 kg. Dev's took two halves, a notched tile at 0.6 kg and six whole ones.
test "the figures at 08:30 are the ones worked out by hand" {
  tab = open_tab("/")
  go_to(tab, 8, 30)
  expect tab.texts(css(".doing")) == ["Laying B5", "Laying B10"]
  expect tab.texts(css(".age")) == ["22 min 00 s", "18 min 00 s", "22 min 00 s", "18 min 00 s"]
  expect tab.texts(css(".detail"))
    == ["18.0 kg left", "5 tiles to go", "15.8 kg left", "7 tiles to go"]
  expect tab.texts(css(".totals dd"))
    == ["6 of 179", "0", "33.8 kg", "10.2 kg", "0.0 kg", "44.0 kg"]
  expect tab.count(css(".drawing .mortar.is-near_limit")) == 12
  expect tab.count(css(".clock[data-state=near_limit]")) == 2
}

// His bucket was ready at 09:47:23 and his patch at 10:32:41. Hers were at 09:48:18 and 10:58:51.
test "Dev's patch passes its limit while he unloads, and then he scrapes it up" {
  tab = open_tab("/")
  go_to(tab, 11, 0)
  expect tab.texts(css(".doing")) == ["Laying H3", "Unloading a delivery"]
  expect tab.texts(css(".age")) == ["71 min 42 s", "1 min 09 s", "72 min 37 s", "27 min 19 s"]
  expect tab.texts(css(".limit"))
    == ["limit 120 min", "limit 20 min", "limit 120 min", "past its 20 min limit"]
  expect tab.count(css(".drawing .is-over_limit")) == 2
    and tab.count(css(".drawing .is-fresh")) == 9
  expect attributes(tab, ".is-over_limit[data-tile=E16]", ["x", "y"]) == ["6000", "1600"]
  expect tab.texts(css(".balance dd"))[2] == "1.0 kg"
  go_to(tab, 11, 20)
  expect tab.count(css(".drawing .is-over_limit")) == 0
  expect tab.texts(css(".balance dd"))[2] == "2.2 kg"
}

test "the plan marks the clock that ran out, unless the risk is hidden" {
  tab = open_tab("/")
  tab.click("End of the day")
  expect tab.texts(css(".counts dd")) == ["179 of 179", "31"]
  expect tab.texts(css(".doing")) == ["Finished", "Finished"]
  expect tab.count(css(".drawing .flagged")) == 31
  marks = ["B6", "B7", "H13"].map(name => {
    (
      tab.count(css("[data-tile={name}] path.mark")),
      tab.count(css("[data-tile={name}] circle.mark")),
    )
  })

  expect marks == [(0, 0), (1, 0), (0, 1)]
  tab.click("Show risk")
  expect tab.count(css(".drawing .flagged")) == 0 and tab.count(css(".drawing .tile")) == 179
}

// Marta's first patch lay open from 08:12:00 to 08:36:22, which is 121% of 20 minutes. Her first
// bucket lasted from 08:08:00 to 09:40:18, which is 76% of 120 minutes.
test "the timeline draws each clock against its limit" {
  tab = open_tab("/")
  drawn = [
    "M 29520 0 L 30982 -121 V 0 Z",
    "M 30720 -100 L 30982 -121 V -100 Z",
    "M 29280 0 L 34818 -76",
  ]

  for path in drawn { expect tab.count(css(".lane:first-child [d='{path}']")) == 1 }
  expect attributes(tab, ".lane:first-child [x='29520']", ["data-band", "width"]) == ["saw", "580"]
  expect tab.count(css(".lane [data-band=late]")) == 31
  expect tab.count(css(".lane [data-band=away]")) == 6
  expect tab.count(css(".lane .bucket.over")) == 1
  expect tab.texts(css(".hours span")).join(" ") == "08:00 09:00 10:00 11:00 12:00 13:00 14:00"
}

// Dev's patch passed its limit at 10:52:41. The styles give `.over` the plan's paler red.
test "the timeline and its key tell a clock that's past its limit from a tile laid too late" {
  tab = open_tab("/")
  expect tab.texts(css(".player .key span")) == [
    "Patch clock", "Bucket clock", "Limit", "Past limit", "Tiling", "Mixing, clearing", "Saw",
    "Away", "Laid too late",
  ]

  expect tab.texts(css(".player .key span:has(.patch.over)")) == ["Past limit"]
  expect tab.texts(css(".player .key span:has([data-band=late])")) == ["Laid too late"]
  expect tab.count(css(".lane:nth-child(2) .patch.over[d^='M 39161 -100']")) == 1
}

test "a clock is only past its limit from the second after it" {
  tab = open_tab("/")
  go_to(tab, 8, 32)
  expect tab.count(css(".clock[data-state=over_limit], .drawing .is-over_limit")) == 0
  go_to(tab, 8, 32, seconds: 1)
  expect tab.count(css(".clock[data-state=over_limit]")) == 2
  expect tab.count(css(".drawing .is-over_limit")) == 3 + 6
}

test "Marta goes from her patch, through the door to the saw, and back" {
  tab = open_tab("/")
  places = [(12, 0), (12, 45), (16, 0), (20, 55), (21, 40)].map(((minutes, seconds)) => {
    go_to(tab, 8, minutes, seconds: seconds)
    tab.attribute(css(".marker[data-name=Marta]"), "transform") else ""
  })

  // The room is drawn at 780 units to 6.3 m, with its corner at (76, 72.2).
  (patch, door, saw) = ("100.8 158.9", "856.0 582.2", "921.0 496.0")
  expect places == [patch, door, saw, door, patch].map(place => "translate({place})")
}

test "an empty bucket's clock runs until the last of its mortar is covered" {
  tab = open_tab("/")
  go_to(tab, 11, 50)
  expect tab.texts(css(".age"))[2] == "122 min 37 s"
    and tab.texts(css(".detail"))[2] == "0.0 kg left"
  expect tab.count(css(".drawing .is-over_limit")) == 3
  go_to(tab, 11, 58)
  expect tab.texts(css(".age"))[2..] == ["–", "–"]
}
