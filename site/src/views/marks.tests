// Whose wish marks show in the car, and on whom.
import test_tabs { BrowserTab, css, open_tab }
import ../player { presence, press_keys }
import ../rules/species { Species }

with test_tabs

fn platform_mark(species: Species) -> Text {
  css(".marks.coat-{species.name} .wish-mark:first-child")
}

fn car_mark(species: Species) -> Text { css(".marks.coat-{species.name} .wish-mark:nth-child(2)") }

fn marks_on_platform(tab: BrowserTab) -> Int {
  Species.all.count(it => tab.count(platform_mark(it)) == 1)
}

fn marks_in_car(tab: BrowserTab) -> List<Text> {
  Species.all.filter(it => tab.count(car_mark(it)) == 1).map(it => {
    state = tab.attribute(car_mark(it), "data-state") else panic("a mark has a state")
    kind = tab.attribute(car_mark(it), "data-kind") else panic("a mark has a kind")
    "{it.commuter}'s {state} {kind}"
  })
}

const gail_under_brenda = "/?train=early&day=4&s=n------32w61w---32nc4056ecc"

test "Brenda keeps her own mark while Gail shows faintly under her" {
  tab = open_tab(gail_under_brenda)
  tab.click(css(".ride", showing: "Hank"))
  expect tab.is_visible("Basalt Bay to Cycad Cross") and presence(tab, "gallimimus") == "ghost"
  expect marks_in_car(tab) == ["Brenda's open peace"] and marks_on_platform(tab) == 2
  tab.press("]")
  expect marks_in_car(tab) == ["Gail's granted snack"] and marks_on_platform(tab) == 2
}

test "Pip, held over Brenda, doesn't wear her mark" {
  tab = open_tab(gail_under_brenda)
  tab.click(css(".ride", showing: "Pip"))
  press_keys(tab, "up up up left left down right right")
  expect tab.attribute(css(".figure.coat-compsognathus[data-presence=lifted]"), "style")
    == "transform: matrix(1, 0, 0, 1, 200, 100);"
  expect marks_in_car(tab).is_empty() and marks_on_platform(tab) == 2
  tab.press("escape")
  expect marks_in_car(tab) == ["Brenda's open peace"]
}

test "Dot doesn't wear Hank's mark beside her own" {
  tab = open_tab("/?train=express&day=37&s=h23n74e33e83n52w22n73w32s12s81s52s22w97794a75")
  tab.click(css(".ride", showing: "Pip"))
  expect tab.is_visible("Amber Gate to Basalt Bay") and presence(tab, "ankylosaurus") == "ghost"
  expect marks_in_car(tab) == ["Pip's granted corner", "Dot's granted chat"]
  expect marks_on_platform(tab) == 5
}
