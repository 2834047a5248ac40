// Finds the wish marks in the scene.
import test_tabs { BrowserTab, css }
import ../rules/species { Species }

// A wisher's marks are drawn in this order.
pub type Place = platform | car

pub fn mark_of(wisher: Species, place: Place) -> Text {
  css("#scene .marks.coat-{wisher.name} .wish-mark:nth-child({Int(place) + 1})")
}

// Each is given as in "Val's open corner".
pub fn marks(tab: BrowserTab, place: Place) -> List<Text> {
  Species.all.filter(it => tab.count(mark_of(it, place)) == 1).map(it => {
    state = tab.attribute(mark_of(it, place), "data-state") else panic("a mark has a state")
    kind = tab.attribute(mark_of(it, place), "data-kind") else panic("a mark has a kind")
    "{it.commuter}'s {state} {kind}"
  })
}
