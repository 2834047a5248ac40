import test_tabs { BrowserTab, css, open_tab }
import ../helpers/player { notice, open_seated, press_keys, tap_slot }
import ../helpers/screen { holds }
import ../rules/samples { first, misses_the_corner }
import ../rules/service { Service, Train }
import ../rules/timetable { Timetable }

with test_tabs

fn marks(tab: BrowserTab, species: Str, kind: Kind, state: State) -> Int {
  tab.count(css("#scene .coat-{species} [data-kind={kind.name}][data-state={state.name}]"))
}

test "the Express has five open wishes from five commuters, and twelve hints grant them all" {
  tab = open_tab("/?train=express&day=37")
  expect tab.texts(css(".wishes li")) == [
    "Dot wishes for a chat: to touch Val (open).",
    "Pip wishes for a corner: to cover a corner square (open).",
    "Hank wishes for a corner: to cover a corner square (open).",
    "Percy wishes for a warm seat: to share a square with Rex (open).",
    "Gail wishes for peace: not to touch Percy (open).",
  ]

  expect tab.count(css("#scene .wish-mark")) == 5
  expect marks(tab, "parasaurolophus", :warm_seat, :open) == 1
  press_keys(tab, "h ".repeat(12))
  for stretch in 0..5 {
    tab.type("Stretch of the line", "{stretch}")
    expect tab.texts(css(".wishes li")).count(it => it.ends_with("(granted).")) == 5
  }
}

test "a wisher is marked on the platform and in the car, and each state has its own shape" {
  tab = open_tab("/")
  verdict = css(".wishes .verdict path")
  expect marks(tab, "velociraptor", :corner, :open) == 1 and tab.count(verdict) == 0
  press_keys(tab, "n n up left")
  expect marks(tab, "velociraptor", :corner, :missed) == 2
  cross = tab.attribute(verdict, "d")
  tab.press("left")
  expect marks(tab, "velociraptor", :corner, :granted) == 2 and tab.attribute(verdict, "d") != cross
  (floor, boxes) =
    (tab.bounding_box(css("#scene .floor")), tab.bounding_boxes(css("#scene .wish-mark")))
  expect boxes[0].overlaps(tab.bounding_box(css(".slot.coat-velociraptor .patch")))
  expect boxes[1].overlaps(floor) and not boxes[0].overlaps(floor)

  // Val has left by the second stretch.
  tab.press("]")
  expect marks(tab, "velociraptor", :corner, :granted) == 1
}

test "a wish is told to whoever chooses the wisher, by touch or by key, and describes its ride" {
  tab = open_tab("/")
  if each(false, true) { tap_slot(tab, 1) } else { press_keys(tab, "n n") }
  wish = "Val wishes for a corner: to cover a corner square (open)."
  expect notice(tab) == "Val the Velociraptor rides from Amber Gate to Basalt Bay. {wish}"
  expect tab.attribute(css(".ride.coat-velociraptor"), "aria-describedby") == "wish-1"
  expect tab.texts(css("#wish-1")) == [wish] and tab.count(css(".ride[aria-describedby]")) == 1
}

test "a missed wish doesn't hold up Depart, and the last hint says that it's out of reach" {
  tab = open_seated(first, misses_the_corner)
  press_keys(tab, "n n")
  expect notice(tab)
    .ends_with("All aboard! Val wishes for a corner: to cover a corner square (missed).")
  expect tab.is_enabled("Depart") and tab.is_disabled("Hint")
  press_keys(tab, "n n backspace h")
  expect notice(tab)
    == "The conductor shows Hank to a seat. Not every wish can be granted from here. Everyone fits now."
}

test "the help explains each kind of wish" {
  tab = open_tab("/")
  tab.click("How to play")
  expect tab.texts(css("dialog .wishes li")).map(it => "{it.cut(':').0}")
    == ["a corner", "a snack", "a chat", "peace", "a warm seat"]
}

test "on the platform, the second row's marks are clear of the first row's names and frames" {
  tab = open_tab("/?train=express&day=37")
  tab.resize(each(390, 1280), 800)
  tab.click(css(".ride", showing: "Dot"))
  for (below, above) in [("parasaurolophus", "diplodocus"), ("gallimimus", "compsognathus")] {
    mark = tab.bounding_box(css("#scene .coat-{below} .wish-mark"))
    for part in [".ticket", ".patch"] {
      box = tab.bounding_box(css(".slot.coat-{above} {part}"))
      expect mark.y - (box.y + box.height) >= mark.height / 5.0
    }
  }
}

test "on every train, a mark is inside its wisher's patch, with or without its tick" {
  set_time_limit(120s)
  timetable = Timetable(Train { service: each(Service.all), day: 37 })
  tab = open_seated(timetable.train, each(timetable.blank(), timetable.solution).seats())
  for wish in timetable.wishes {
    coat = ".coat-{timetable.solution.passengers[wish.who].species.name}"
    mark = tab.bounding_box(css("#scene {coat} .wish-mark:first-child"))
    expect holds(tab.bounding_box(css(".slot{coat} .patch")), mark)
  }
}
