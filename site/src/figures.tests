// The figures beside the plan: each tiler's task and clocks, and the totals so far.
import test_tabs { css, open_tab }
import ./helpers { attributes, go_to }

with test_tabs

test "no clock runs before the first mix" {
  tab = open_tab("/")
  go_to(tab, 8, 0)
  expect tab.texts(css(".doing")) == ["Mixing 22.0 kg", "Mixing 22.0 kg"]
  expect tab.texts(css(".age")) == ["–", "–", "–", "–"]
  expect tab.texts(css(".totals dd")) == ["0 of 179", "0", "0.0 kg", "0.0 kg", "0.0 kg", "0.0 kg"]
}

// Both buckets were ready at 08:08, and both patches at 08:12. Marta's took 8 half tiles at 0.4 kg
// and a whole one at 0.8 kg. Dev's took two halves, a notched tile at 0.6 kg and six whole ones.
test "the figures at 08:30 are the ones worked out by hand" {
  tab = open_tab("/")
  go_to(tab, 8, 30)
  expect tab.texts(css(".doing")) == ["Laying B5", "Laying B10"]
  expect tab.texts(css(".age")) == ["22 min 00 s", "18 min 00 s", "22 min 00 s", "18 min 00 s"]
  expect tab.texts(css(".detail"))
    == ["18.0 kg left", "5 tiles to go", "15.8 kg left", "7 tiles to go"]
  expect tab.texts(css(".totals dd"))
    == ["6 of 179", "0", "33.8 kg", "10.2 kg", "0.0 kg", "44.0 kg"]
  expect tab.count(css(".drawing .mortar.is-near_limit")) == 12
  expect tab.count(css(".clock[data-state=near_limit]")) == 2
}

// His bucket was ready at 09:47:23 and his patch at 10:32:41. Hers were at 09:48:18 and 10:58:51.
test "Dev's patch passes its limit while he unloads, and then he scrapes it up" {
  tab = open_tab("/")
  go_to(tab, 11, 0)
  expect tab.texts(css(".doing")) == ["Laying H3", "Unloading a delivery"]
  expect tab.texts(css(".age")) == ["71 min 42 s", "1 min 09 s", "72 min 37 s", "27 min 19 s"]
  expect tab.texts(css(".limit"))
    == ["limit 120 min", "limit 20 min", "limit 120 min", "past its 20 min limit"]
  expect tab.count(css(".drawing .is-over_limit")) == 2
    and tab.count(css(".drawing .is-fresh")) == 9
  expect attributes(tab, ".is-over_limit[data-tile=E16]", ["x", "y"]) == ["6000", "1600"]
  expect tab.texts(css(".balance dd"))[2] == "1.0 kg"
  go_to(tab, 11, 20)
  expect tab.count(css(".drawing .is-over_limit")) == 0
  expect tab.texts(css(".balance dd"))[2] == "2.2 kg"
}

test "a clock is only past its limit from the second after it" {
  tab = open_tab("/")
  go_to(tab, 8, 32)
  expect tab.count(css(".clock[data-state=over_limit], .drawing .is-over_limit")) == 0
  go_to(tab, 8, 32, seconds: 1)
  expect tab.count(css(".clock[data-state=over_limit]")) == 2
  expect tab.count(css(".drawing .is-over_limit")) == 3 + 6
}

test "an empty bucket's clock runs until the last of its mortar is covered" {
  tab = open_tab("/")
  go_to(tab, 11, 50)
  expect tab.texts(css(".age"))[2] == "122 min 37 s"
    and tab.texts(css(".detail"))[2] == "0.0 kg left"
  expect tab.count(css(".drawing .is-over_limit")) == 3
  go_to(tab, 11, 58)
  expect tab.texts(css(".age"))[2..] == ["–", "–"]
}

test "a gauge fills by its clock's share of the limit" {
  tab = open_tab("/")
  go_to(tab, 8, 30)
  whole = tab.bounding_boxes(css(".gauge"))[0].width
  filled = tab.bounding_boxes(css(".gauge div")).map(box => (box.width * 100.0 / whole).round())
  expect filled[..2] == [18.0, 90.0]
}
