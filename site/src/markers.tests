// The markers that stand for the tilers.
import test_tabs { css }
import ./helpers { open_job }
import ./rules/job { Job, Name, Tiler }

with test_tabs

fn job_for(names: [Name]) -> Job {
  Job { crew: List.filled_by(names.size, id => Tiler { id, name: names[id] }) }
}

test "Marta, Mark and Mike have three different markers" {
  tab = open_job(job_for(["Marta", "Mark", "Mike"]))
  expect Set.of(tab.texts(css(".drawing .marker"))).size == 3
}

test "markers differ even if the names don't, and each stands beside its tiler's name" {
  // The last of these begins with a Cyrillic letter.
  other: Name = each("Marta", " marta", "Dev", "Марта")
  third: Name = each("Marta", "Zoë", "1")
  names: List<Name> = ["Marta", other, third]
  tab = open_job(job_for(names))
  markers = tab.texts(css(".drawing .marker"))
  expect Set.of(markers.map(it => it.replace("М", "M").lower_ascii())).size == 3
  for i, name in names {
    expect tab.texts(css(".tilers article:nth-child({i + 1}) header :is(svg, h2)"))
      == [markers[i], name.trim()]
  }
}

test "a crew keep their initials, unless those could be mixed up" {
  expect open_job(job_for(["Marta", " Dev"])).texts(css(".marker")) == ["M", "D"]
  expect open_job(job_for(["Marta", "Mike"])).texts(css(".marker")) == ["1", "2"]
}
