// The markers that stand for the tilers.
import json
import test_tabs { BrowserTab, css, open_blank_tab }
import ./rules/job { Job, Name, Tiler }

with test_tabs

fn open_with_crew(names: [Name]) -> BrowserTab {
  crew = List.filled_by(names.size, id => Tiler { id, name: names[id] })
  tab = open_blank_tab()
  tab.store(:local, "job", json.encode(Job { crew }))
  tab.visit("/")
  tab
}

test "Marta, Mark and Mike have three different markers" {
  tab = open_with_crew(["Marta", "Mark", "Mike"])
  expect Set.of(tab.texts(css(".drawing .marker"))).size == 3
}
