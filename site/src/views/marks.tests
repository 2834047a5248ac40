// Whose wish marks show, on the platform and in the car, and just where.
import random
import test_tabs { BrowserTab, css, open_tab }
import ../art/point { Point }
import ../helpers/marks { Place, mark_of, marks }
import ../helpers/player { open_seated, presence, press_keys, ride }
import ../helpers/screen { holds }
import ../rules/service { Service, Train }
import ../rules/species { Species }
import ../rules/timetable { Timetable }

with test_tabs

test "a wisher is marked on the platform and in the car, and each state has its own shape" {
  tab = open_tab("/")
  verdict = css(".wishes .verdict path")
  expect marks(tab, :platform) == ["Val's open corner"] and marks(tab, :car).is_empty()
  expect tab.count(verdict) == 0
  press_keys(tab, "n n up left")
  for place in Place.all { expect marks(tab, place) == ["Val's missed corner"] }
  cross = tab.attribute(verdict, "d")
  tab.press("left")
  for place in Place.all { expect marks(tab, place) == ["Val's granted corner"] }
  expect tab.attribute(verdict, "d") != cross
  floor = tab.bounding_box(css("#scene .floor"))
  on_platform = tab.bounding_box(mark_of(:velociraptor, :platform))
  expect on_platform.overlaps(tab.bounding_box(css(".slot.coat-velociraptor .patch")))
  expect not on_platform.overlaps(floor)
  expect tab.bounding_box(mark_of(:velociraptor, :car)).overlaps(floor)

  // Val has left by the second stretch.
  tab.press("]")
  expect marks(tab, :platform) == ["Val's granted corner"] and marks(tab, :car).is_empty()
}

test "on the platform, the second row's marks are clear of the first row's names and frames" {
  tab = open_tab("/?train=express&day=37")
  tab.resize(each(390, 1280), 800)
  tab.click(css(".ride", showing: "Dot"))
  for (below, above) in [(Species.parasaurolophus, "diplodocus"), (:gallimimus, "compsognathus")] {
    mark = tab.bounding_box(mark_of(below, :platform))
    for part in [".ticket", ".patch"] {
      box = tab.bounding_box(css(".slot.coat-{above} {part}"))
      expect mark.y - (box.y + box.height) >= mark.height / 5.0
    }
  }
}

test "on every train, a mark is inside its wisher's patch, with or without its tick" {
  set_time_limit(120s)
  timetable = Timetable(Train { service: each(Service.all), day: 37 })
  tab = open_seated(timetable.train, each(timetable.blank(), timetable.solution).seats())
  for wish in timetable.wishes {
    wisher = timetable.solution.passengers[wish.who].species
    patch = tab.bounding_box(css(".slot.coat-{wisher.name} .patch"))
    expect holds(patch, tab.bounding_box(mark_of(wisher, :platform)))
  }
}

const gail_under_brenda = "/?train=early&day=4&s=n------32w61w---32nc4056ecc"

test "Brenda keeps her own mark while Gail shows faintly under her" {
  tab = open_tab(gail_under_brenda)
  tab.click(css(".ride", showing: "Hank"))
  expect tab.is_visible("Basalt Bay to Cycad Cross") and presence(tab, "gallimimus") == "ghost"
  expect marks(tab, :car) == ["Brenda's open peace"] and marks(tab, :platform).size == 2
  tab.press("]")
  expect marks(tab, :car) == ["Gail's granted snack"] and marks(tab, :platform).size == 2
}

test "Pip, held over Brenda, doesn't wear her mark" {
  tab = open_tab(gail_under_brenda)
  tab.click(css(".ride", showing: "Pip"))
  press_keys(tab, "up up up left left down right right")
  expect tab.attribute(css(".figure.coat-compsognathus[data-presence=lifted]"), "style")
    == "transform: matrix(1, 0, 0, 1, 200, 100);"
  expect marks(tab, :car).is_empty() and marks(tab, :platform).size == 2
  tab.press("escape")
  expect marks(tab, :car) == ["Brenda's open peace"]
}

test "Dot doesn't wear Hank's mark beside her own" {
  tab = open_tab("/?train=express&day=37&s=h23n74e33e83n52w22n73w32s12s81s52s22w97794a75")
  tab.click(css(".ride", showing: "Pip"))
  expect tab.is_visible("Amber Gate to Basalt Bay") and presence(tab, "ankylosaurus") == "ghost"
  expect marks(tab, :car) == ["Pip's granted corner", "Dot's granted chat"]
  expect marks(tab, :platform).size == 5
}

// The numbers in the first brackets of an attribute.
fn numbers_in(tab: BrowserTab, target: Str, attribute: Str) -> List<F64> {
  text = tab.attribute(target, attribute) else panic("it has been placed")
  inside = text.cut(')').0.cut('(').1 else panic("it has brackets")
  inside.replace(",", "").words().list().map(it => it.to_float() else panic("it's a number"))
}

// Whether a commuter's squares cover this point, where it's drawn.
fn covers(tab: BrowserTab, species: Species, point: Point) -> Bool {
  [cosine, sine, _, _, x, y] =
    numbers_in(tab, css(".figure.coat-{species.name}"), "style") else panic("it's a matrix")
  degrees = Point { x: cosine, y: sine }.heading()
  species.shape().has(point.minus(Point { x, y }).rotated(-degrees).cell())
}

// This goes by what's drawn where, and in which order.
fn expect_marks_on_their_wishers(tab: BrowserTab, timetable: Timetable) {
  cast = timetable.solution.passengers.map(it => it.species)
  aloft = ".figure:is([data-presence=lifted], [data-presence=dragged])"
  held = cast.first_where(it => tab.count(css("{aloft}.coat-{it.name}")) == 1)
  if held is some(top) {
    expect tab.count(css("{aloft} ~ .marks:not(.coat-{top.name}) .wish-mark")) == 0
  }

  for wish in timetable.wishes {
    wisher = cast[wish.who]
    (shown, has_mark) = (presence(tab, wisher.name), tab.count(mark_of(wisher, :car)) == 1)
    expect tab.count(mark_of(wisher, :platform)) == 1
    if not has_mark {
      // Only someone who's held over it can keep a mark from a wisher that's plainly in the car.
      expect shown != "lifted" and (shown != "aboard" or held is not none)
      continue
    }

    [x, y] = numbers_in(tab, mark_of(wisher, :car), "transform") else panic("it's a point")
    expect shown is "aboard" | "lifted" | "dragged" and covers(tab, wisher, Point { x, y })
    expect tab.count(css(".figure.coat-{wisher.name} ~ .marks.coat-{wisher.name}")) == 1

    // A lifted commuter is a little clear, so a mark would show through it.
    if held is some(top) and top != wisher and presence(tab, top.name) == "lifted" {
      expect not covers(tab, top, Point { x, y })
    }
  }
}

test "whoever is chosen, moved or dragged, each mark in the car is on its own wisher" {
  set_time_limit(120s)
  train = each(
    Train { service: :early, day: 4 },
    Train { service: :stopping, day: 1 },
    Train { service: :express, day: 37 },
  )
  (timetable, service) = (Timetable(train), train.service)
  tab = open_seated(train, timetable.solution.seats())
  var rng = random.new(train.day)
  for who in 0..service.commuters {
    tab.click(ride(who))
    expect_marks_on_their_wishers(tab, timetable)
    for _ in 0..3 {
      tab.press(["left", "right", "up", "down", "r", "]"][rng.below(6)])
      expect_marks_on_their_wishers(tab, timetable)
    }

    tab.press("escape")
    tab.hover(css(".slot.coat-{timetable.solution.passengers[who].species.name} .patch"))
    tab.pointer_down()
    for _ in 0..2 {
      (x, y) = (rng.below(service.width * 100) - 50, rng.below(service.height * 100) - 50)
      tab.point_at(css("#scene"), F64(x), F64(y))
      expect_marks_on_their_wishers(tab, timetable)
    }

    tab.press("escape")
    tab.pointer_up()
  }
}
