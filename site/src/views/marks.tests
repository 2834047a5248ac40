// Whose wish marks show in the car, and on whom.
import random
import test_tabs { BrowserTab, css, open_tab }
import ../art/point { Point }
import ../helpers/player { open_seated, presence, press_keys, ride }
import ../rules/service { Train }
import ../rules/species { Species }
import ../rules/timetable { Timetable }

with test_tabs

fn platform_mark(species: Species) -> Text {
  css(".marks.coat-{species.name} .wish-mark:first-child")
}

fn car_mark(species: Species) -> Text { css(".marks.coat-{species.name} .wish-mark:nth-child(2)") }

fn marks_on_platform(tab: BrowserTab) -> Int {
  Species.all.count(it => tab.count(platform_mark(it)) == 1)
}

fn marks_in_car(tab: BrowserTab) -> List<Text> {
  Species.all.filter(it => tab.count(car_mark(it)) == 1).map(it => {
    state = tab.attribute(car_mark(it), "data-state") else panic("a mark has a state")
    kind = tab.attribute(car_mark(it), "data-kind") else panic("a mark has a kind")
    "{it.commuter}'s {state} {kind}"
  })
}

const gail_under_brenda = "/?train=early&day=4&s=n------32w61w---32nc4056ecc"

test "Brenda keeps her own mark while Gail shows faintly under her" {
  tab = open_tab(gail_under_brenda)
  tab.click(css(".ride", showing: "Hank"))
  expect tab.is_visible("Basalt Bay to Cycad Cross") and presence(tab, "gallimimus") == "ghost"
  expect marks_in_car(tab) == ["Brenda's open peace"] and marks_on_platform(tab) == 2
  tab.press("]")
  expect marks_in_car(tab) == ["Gail's granted snack"] and marks_on_platform(tab) == 2
}

test "Pip, held over Brenda, doesn't wear her mark" {
  tab = open_tab(gail_under_brenda)
  tab.click(css(".ride", showing: "Pip"))
  press_keys(tab, "up up up left left down right right")
  expect tab.attribute(css(".figure.coat-compsognathus[data-presence=lifted]"), "style")
    == "transform: matrix(1, 0, 0, 1, 200, 100);"
  expect marks_in_car(tab).is_empty() and marks_on_platform(tab) == 2
  tab.press("escape")
  expect marks_in_car(tab) == ["Brenda's open peace"]
}

test "Dot doesn't wear Hank's mark beside her own" {
  tab = open_tab("/?train=express&day=37&s=h23n74e33e83n52w22n73w32s12s81s52s22w97794a75")
  tab.click(css(".ride", showing: "Pip"))
  expect tab.is_visible("Amber Gate to Basalt Bay") and presence(tab, "ankylosaurus") == "ghost"
  expect marks_in_car(tab) == ["Pip's granted corner", "Dot's granted chat"]
  expect marks_on_platform(tab) == 5
}

// The numbers in the first brackets of an attribute.
fn numbers_in(tab: BrowserTab, target: Str, attribute: Str) -> List<F64> {
  text = tab.attribute(target, attribute) else panic("it has been placed")
  inside = text.cut(')').0.cut('(').1 else panic("it has brackets")
  inside.replace(",", "").words().list().map(it => it.to_float() else panic("it's a number"))
}

// Whether a commuter's squares cover this point, where it's drawn.
fn covers(tab: BrowserTab, species: Species, point: Point) -> Bool {
  [cosine, sine, _, _, x, y] =
    numbers_in(tab, css(".figure.coat-{species.name}"), "style") else panic("it's a matrix")
  degrees = Point { x: cosine, y: sine }.heading()
  species.shape().has(point.minus(Point { x, y }).rotated(-degrees).cell())
}

// This goes by what's drawn where, and in which order.
fn expect_marks_on_their_wishers(tab: BrowserTab, timetable: Timetable) {
  cast = timetable.solution.passengers.map(it => it.species)
  aloft = ".figure:is([data-presence=lifted], [data-presence=dragged])"
  held = cast.first_where(it => tab.count(css("{aloft}.coat-{it.name}")) == 1)
  if held is some(top) {
    expect tab.count(css("{aloft} ~ .marks:not(.coat-{top.name}) .wish-mark")) == 0
  }

  for wish in timetable.wishes {
    wisher = cast[wish.who]
    (shown, has_mark) = (presence(tab, wisher.name), tab.count(car_mark(wisher)) == 1)
    expect tab.count(platform_mark(wisher)) == 1
    if not has_mark {
      // Only someone who's held over it can keep a mark from a wisher that's plainly in the car.
      expect shown != "lifted" and (shown != "aboard" or held is not none)
      continue
    }

    [x, y] = numbers_in(tab, car_mark(wisher), "transform") else panic("it's a point")
    expect shown is "aboard" | "lifted" | "dragged" and covers(tab, wisher, Point { x, y })
    expect tab.count(css(".figure.coat-{wisher.name} ~ .marks.coat-{wisher.name}")) == 1

    // A lifted commuter is a little clear, so a mark would show through it.
    if held is some(top) and top != wisher and presence(tab, top.name) == "lifted" {
      expect not covers(tab, top, Point { x, y })
    }
  }
}

test "whoever is chosen, moved or dragged, each mark in the car is on its own wisher" {
  set_time_limit(120s)
  train = each(
    Train { service: :early, day: 4 },
    Train { service: :stopping, day: 1 },
    Train { service: :express, day: 37 },
  )
  (timetable, service) = (Timetable(train), train.service)
  tab = open_seated(train, timetable.solution.seats())
  var rng = random.new(train.day)
  for who in 0..service.commuters {
    tab.click(ride(who))
    expect_marks_on_their_wishers(tab, timetable)
    for _ in 0..3 {
      tab.press(["left", "right", "up", "down", "r", "]"][rng.below(6)])
      expect_marks_on_their_wishers(tab, timetable)
    }

    tab.press("escape")
    tab.hover(css(".slot.coat-{timetable.solution.passengers[who].species.name} .patch"))
    tab.pointer_down()
    for _ in 0..2 {
      (x, y) = (rng.below(service.width * 100) - 50, rng.below(service.height * 100) - 50)
      tab.point_at(css("#scene"), F64(x), F64(y))
      expect_marks_on_their_wishers(tab, timetable)
    }

    tab.press("escape")
    tab.pointer_up()
  }
}
