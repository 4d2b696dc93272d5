// The form that changes the job: its fields, its drafts and its saving.
import json
import test_tabs { BrowserTab, css, open_blank_tab, open_tab }
import ./helpers { go_to, load, open_and_save, open_job, save_in_form, saved_text, time_shown }
import ./rules/floor { Room }
import ./rules/job { Job, Prices, Tiler, at }

with test_tabs

fn open_form() -> BrowserTab {
  tab = open_tab("/")
  tab.click("Change them")
  tab
}

fn dimensions(tab: BrowserTab) -> Text { tab.texts(css(".drawing .length")).join(" by ") }

fn click_beside_the_form(tab: BrowserTab) {
  tab.point_at(css("dialog"), -100.0, 50.0)
  tab.pointer_down()
  tab.pointer_up()
}

// Each of the form's fields, with what it holds for this job.
fn fields_of(job: Job) -> List<(Text, Text)> {
  numbers: List<(Str, Int)> = [
    ("Width, cm", job.width_cm),
    ("Depth, cm", job.depth_cm),
    ("Tile, cm", job.tile_cm),
    ("Air, °C", job.air),
    ("Bucket, kg", job.bucket_kilos),
    ("Patch, tiles", job.patch_tiles),
    ("Bucket limit, min", job.bucket_limit_minutes),
    ("Patch limit, min", job.patch_limit_minutes),
    ("Mix a bucket, min", job.mix_minutes),
    ("Spread for a tile, s", job.spread_seconds),
    ("Walk to the saw, s", job.walk_seconds),
    ("Cut a tile, s", job.cut_seconds),
    ("Wash a bucket, min", job.wash_minutes),
    ("Set up at a patch, s", job.set_up_seconds),
    ("Scrape up a kg, s", job.scrape_kilo_seconds),
    ("Phone call, min", job.phone_minutes),
    ("Coffee, min", job.coffee_minutes),
    ("Delivery, min", job.delivery_minutes),
    ("Lunch, min", job.lunch_minutes),
  ]

  var fields: List<(Text, Text)> = [
    ("Layout", job.room.name),
    ("Day starts", "{job.start}"),
    ("Phone call due", "{job.phone_due}"),
    ("Coffee due", "{job.coffee_due}"),
    ("Delivery due", "{job.delivery_due}"),
    ("Lunch due", "{job.lunch_due}"),
    ("A tiler’s hour, $", "{job.prices.hour}"),
    ("A kilo of mortar, $", "{job.prices.kilo}"),
    ("Lifting a tile at risk, $", "{job.prices.lifting}"),
  ]

  for (label, number) in numbers { fields.push((label, "{number}")) }
  for i, tiler in job.crew {
    fields.push(("Tiler {i + 1}", tiler.name))
    fields.push((css(".tiler:nth-of-type({i + 1}) [inputmode]"), "{tiler.lay_seconds}"))
  }

  fields
}

// Each figure differs from the example's, and from all the others.
fn unusual_job(crew_size: Size) -> Job {
  Job {
    room: :hall,
    width_cm: 310,
    depth_cm: 220,
    tile_cm: 55,
    air: 18,
    crew: List.filled_by(crew_size, i => Tiler { id: i + 1, name: "Zoë {i}", lay_seconds: 70 + i }),
    bucket_kilos: 12,
    bucket_limit_minutes: 95,
    patch_tiles: 4,
    patch_limit_minutes: 17,
    mix_minutes: 6,
    spread_seconds: 31,
    walk_seconds: 32,
    cut_seconds: 33,
    wash_minutes: 7,
    set_up_seconds: 34,
    scrape_kilo_seconds: 35,
    phone_minutes: 0,
    coffee_minutes: 1,
    delivery_minutes: 2,
    lunch_minutes: 3,
    start: at(6, 52),
    phone_due: at(5, 0),
    coffee_due: at(20, 0),
    delivery_due: at(9, 7),
    lunch_due: at(13, 45),
    prices: Prices { hour: 57, kilo: 2.35, lifting: 19 },
  }
}

// The form has to be showing the example's two tilers.
fn fill_in(tab: BrowserTab, job: Job) {
  if job.crew.size == 1 { tab.click("Remove tiler 1") }
  if job.crew.size == 3 { tab.click("Add a tiler") }
  for (field, text) in fields_of(job) { tab.type(field, text) }
}

fn expect_the_form_to_hold(tab: BrowserTab, job: Job) {
  expect tab.count(css(".tiler")) == job.crew.size
  for (field, text) in fields_of(job) { expect (field, tab.value(field)) == (field, text) }
}

test "another room and crew start a new day, and are kept after a reload" {
  tab = open_tab("/")
  tab.click("Doubtful tile E2")
  tab.click("Change them")
  tab.type("Layout", "bathroom")
  tab.click("Add a tiler")
  expect not tab.is_visible("Add a tiler")
  tab.type("Tiler 3", "Zoë")
  tab.click("Save")
  expect time_shown(tab) == "08:00:00" and tab.count(css("#story, dialog")) == 0
  tab.reload()
  expect dimensions(tab) == "4.30 m by 3.40 m"
  expect tab.texts(css(".tilers h2")) == ["Marta", "Dev", "Zoë"]
}

test "each field changes the figure that it names, and no other" {
  set_time_limit(120s)
  (usual, unusual) = (Job {}, unusual_job(2))
  partly_usual = Job {
    ..unusual,
    room: usual.room,
    crew: usual.crew,
    start: usual.start,
    phone_due: usual.phone_due,
    coffee_due: usual.coffee_due,
    delivery_due: usual.delivery_due,
    lunch_due: usual.lunch_due,
    prices: usual.prices,
  }

  job = each(unusual, partly_usual)
  tab = open_and_save(fields_of(job).filter(entry => not fields_of(usual).has(entry)))
  expect json.try_decode<Job>(saved_text(tab) else "") == job
}

test "a figure that doesn't fit is explained, and Cancel forgets it" {
  tab = open_form()
  tab.type("Width, cm", "9000")
  tab.type("Tiler 1", "  ")
  tab.click("Save")
  expect tab.is_visible("Use 300 to 800 cm.") and tab.count(css(".field-error")) == 2
  tab.click("Cancel")
  expect dimensions(tab) == "6.30 m by 4.60 m" and time_shown(tab) == "11:05:00"
  tab.click("Change them")
  expect tab.value("Width, cm") == "630"
}

test "one tiler has to stay, and the example can be restored" {
  tab = open_form()
  tab.click("Remove tiler 1")
  expect tab.is_disabled("Remove tiler 1")
  tab.click("Save")
  expect tab.texts(css(".tilers h2")) == ["Dev"] and tab.count(css(".lane")) == 1
  tab.click("Change them")
  tab.click("Restore the example")
  tab.click("Save")
  expect tab.texts(css(".tilers h2")) == ["Marta", "Dev"]
}

test "a job that's saved in another tab replaces this one, and its story" {
  first = open_tab("/")
  first.click("Doubtful tile E2")
  second = open_and_save([("Patch limit, min", "10")])
  expect first.count(css("#story")) == 0 and time_shown(first) == "08:00:00"
  expect first.texts(css(".ending b")) == second.texts(css(".ending b"))
}

test "a saved job that breaks a limit gives way to the example" {
  tab = open_blank_tab()
  load(tab, `{"width_cm":400,"tile_cm":0}`)
  expect dimensions(tab) == "6.30 m by 4.60 m"
}

test "the job can still be changed when the browser can't save it" {
  tab = open_form()
  tab.set_storage_full(true)
  tab.type("Layout", "hall")
  tab.click("Save")
  expect dimensions(tab) == "7.50 m by 3.80 m"
}

test "a click beside the form doesn't lose what was typed" {
  tab = open_form()
  tab.type("Width, cm", "500")
  click_beside_the_form(tab)
  tab.click("Change them")
  expect tab.value("Width, cm") == "500"
}

type WayOut = click_beside | escape | reload | close_the_tab | save | cancel

test "only Cancel forgets what was typed, and only Save changes the day" {
  set_time_limit(120s)
  job = unusual_job(each(1, 2, 3))
  way = WayOut.all[each(0..WayOut.all.size)]
  var tab = open_form()
  fill_in(tab, job)
  match way {
    :click_beside => click_beside_the_form(tab)
    :escape => tab.press("escape")
    :reload => tab.reload()
    :close_the_tab => {
      tab.close()
      tab = open_tab("/")
    }
    :save => tab.click("Save")
    :cancel => tab.click("Cancel")
  }

  played = if way == :save { job } else { Job {} }
  expect tab.texts(css(".tilers h2")) == played.crew.map(tiler => "{tiler.name}")
  tab.click("Change them")
  expect_the_form_to_hold(tab, if way == :cancel { Job {} } else { job })
  expect tab.is_visible("Discard") == (way is not :save | :cancel)

  // With the focus on Discard, one more press of Enter would lose it all.
  expect tab.is_focused("Layout")
}

test "choosing a layout doesn't replace a width that was typed" {
  tab = open_form()
  tab.type("Width, cm", "500")
  tab.type("Layout", "hall")
  expect tab.value("Width, cm") == "500"
}

test "a layout changes nothing but a size that's still a usual one" {
  set_time_limit(120s)
  (width_cm, depth_cm) = each((310, 220), (750, 220), (310, 380), (630, 380), (750, 380))
  (room, usual_width, usual_depth) = each((Room.kitchen, 630, 460), (Room.bathroom, 430, 340))
  hall = Job { ..unusual_job(3), width_cm, depth_cm }
  tab = open_job(hall)
  tab.click("Change them")
  tab.type("Layout", room.name)
  expect_the_form_to_hold(
    tab,
    if (width_cm, depth_cm) == (750, 380) {
      Job { ..hall, room, width_cm: usual_width, depth_cm: usual_depth }
    } else {
      Job { ..hall, room }
    },
  )
}

test "no field undoes one that was filled in before it, from the top or from the bottom" {
  job = unusual_job(2)
  tab = open_form()
  for (field, text) in each(fields_of(job), fields_of(job).reversed()) { tab.type(field, text) }
  expect_the_form_to_hold(tab, job)
}

test "a job that couldn't be saved is saved by trying again" {
  tab = open_tab("/")
  tab.set_storage_full(true)
  save_in_form(tab, [("Width, cm", "500")])
  tab.set_storage_full(false)
  save_in_form(tab, [])
  tab.reload()
  expect dimensions(tab) == "5.00 m by 4.60 m"
}

test "the browser keeps the last Save that it had room for, and only a change restarts the day" {
  set_time_limit(120s)
  tab = open_tab("/")
  save_in_form(tab, [("Width, cm", "300")])
  var shown = 3, kept = 3
  for (meters, is_full) in [(each(3, 4), each(false, true)), (each(3, 4), each(false, true))] {
    go_to(tab, 9, 0)
    tab.set_storage_full(is_full)
    save_in_form(tab, [("Width, cm", "{meters * 100}")])
    expect dimensions(tab) == "{meters}.00 m by 4.60 m"
    expect time_shown(tab) == if meters == shown { "09:00:00" } else { "08:00:00" }
    shown = meters
    if not is_full { kept = meters }
  }

  tab.reload()
  expect dimensions(tab) == "{kept}.00 m by 4.60 m"
}

test "Save asks before it replaces a figure that another tab has just saved" {
  first = open_form()
  first.type("Width, cm", "500")
  second = open_and_save([("Width, cm", "400"), ("Depth, cm", "300")])
  first.click("Save")
  expect dimensions(second) == "4.00 m by 3.00 m"

  (answer, width) = each(("Keep mine", "5.00"), ("Use theirs", "4.00"))
  first.click(css("button", text: answer))
  first.click("Save")
  for tab in [first, second] {
    expect dimensions(tab) == "{width} m by 3.00 m" and tab.count(css("dialog")) == 0
  }
}

test "the time to wash a bucket can be changed" {
  tab = open_and_save([("Wash a bucket, min", "10")])

  // Marta starts to wash her first bucket at 09:37:18.
  go_to(tab, 9, 47)
  expect tab.texts(css(".doing"))[0] == "Dumping 0.4 kg"
}
