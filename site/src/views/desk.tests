import random
import test_tabs { BrowserTab, css, open_tab }
import ../helpers/player {
  drag_from_slot, drawn_at, notice, open_with, presence, press_keys, seated, stars_in,
  whereabouts_of,
}
import ../rules/samples { first, link_to_a_solution, seat_at }
import ../rules/service { Train }

with test_tabs

// The floor as a word for each row, with `o` where it's lit.
fn lights(tab: BrowserTab) -> Text {
  cells = List.filled_by(15, i => {
    is_lit = tab.count(css(".aisle.lit[x='{i % 5 * 100 - 47}'][y='{i / 5 * 100 - 47}']")) == 1
    if is_lit { "o" } else { "." }
  })

  cells.chunks(5).list().map(row => row.join("")).join(" ")
}

test "the conductor counts those who are waiting, and introduces whoever is chosen" {
  tab = open_tab("/")
  expect notice(tab).starts_with("Drag each commuter")
  press_keys(tab, "n up left left")
  expect notice(tab) == "Terry the Pteranodon rides from Amber Gate to Basalt Bay."
  tab.press("escape")
  expect notice(tab) == "3 commuters are still waiting for a seat."
}

test "a clash is explained by just the track that the two have in common" {
  tab = open_tab("/")
  press_keys(tab, "n n n up up left n up left")
  expect notice(tab) == "Hank would be sitting on Percy from Basalt Bay to Cycad Cross."
}

test "only the floor that leads to a door is lit" {
  tab = open_tab("/")
  expect lights(tab) == "ooooo ooooo ooooo"
  press_keys(tab, "n up right")
  expect lights(tab) == "ooo.. ooo.. ooo.."
  tab.press("]")
  expect lights(tab) == "ooooo ooooo ooooo"
}

test "someone who's boxed in on another stretch is reported, and Show me goes there" {
  tab = open_tab("/")
  press_keys(tab, "n n n up up right n up escape [")
  expect notice(tab)
    == "Percy can't get off at Cycad Cross, with no free floor to a door. Hank is in the doorway."
  expect tab.count(css("#scene .alarm")) == 0
  expect tab.count(css(".thumbnail .alarm")) == 1
  expect tab.count(css(".thumbnail:nth-child(2) .alarm")) == 1
  expect tab.texts(css(".ride.blocked")) == ["Percy", "Hank"]
  tab.click("Show me")
  expect tab.count(css("#scene .alarm")) == 2 and lights(tab) == "..... ..... ....."
}

test "the conductor says who is in the doorway" {
  tab = open_with(first, :velociraptor, seat_at(2, 2))
  expect notice(tab)
    == "Val can't get on at Amber Gate, with no free floor to a door. Val is in the doorway."
}

test "it says so of someone who's only being dragged over it" {
  tab = open_tab("/")
  drag_from_slot(tab, 1, 250.0, 150.0)
  expect notice(tab).ends_with("Val is in the doorway.")
}

test "the buttons turn and send back whoever is chosen" {
  tab = open_tab("/")
  expect tab.is_disabled("Turn") and tab.is_disabled("Send back")
  tab.press("n")
  tab.click("Turn")
  press_keys(tab, "up up up")
  expect drawn_at(tab, "pteranodon") == "1,0 to 3,1"
  tab.click("Send back")
  expect presence(tab, "pteranodon") == "waiting"
}

test "Clear can be undone and redone, and a move into a wall isn't a step" {
  tab = open_tab("/")
  expect tab.is_disabled("Undo") and tab.is_disabled("Clear")
  press_keys(tab, "n up up up n n n up")
  tab.click("Clear")
  expect seated(tab).is_empty()
  tab.click("Undo")
  expect seated(tab) == ["Terry", "Hank"]
  press_keys(tab, "ctrl+z ctrl+z")
  expect seated(tab).is_empty() and tab.is_disabled("Undo")
  tab.click("Redo")
  expect seated(tab) == ["Terry"]
  press_keys(tab, "n n n n up")
  expect tab.is_disabled("Redo")
}

test "Undo first takes back a move that didn't fit" {
  tab = open_tab("/")
  press_keys(tab, "n up left left n up left")
  expect seated(tab) == ["Terry"]
  tab.click("Undo")
  expect seated(tab) == ["Terry", "Val"]
}

test "each hint seats one commuter until the puzzle is solved, and can be undone" {
  tab = open_tab("/")
  tab.click("Hint")
  expect notice(tab) == "The conductor shows Percy to a seat." and seated(tab) == ["Percy"]
  tab.click("Undo")
  expect seated(tab).is_empty()
  press_keys(tab, "h h h h")
  expect notice(tab) == "Everyone fits, and everyone can reach a door. All aboard!"
  expect tab.is_disabled("Hint")
}

test "the conductor tells a commuter's wish when the player chooses it, but not when a hint does" {
  tab = open_tab(link_to_a_solution)
  press_keys(tab, "n n backspace h")
  all_aboard = "Everyone fits, and everyone can reach a door. All aboard!"
  expect tab.texts(css(".ride.seated[aria-pressed=true]")) == ["Val"]
  expect notice(tab) == all_aboard and stars_in(tab, ".forecast") == "1 star"
  press_keys(tab, "escape n n")
  expect notice(tab) == "{all_aboard} Val wishes for a corner: to cover a corner square (granted)."
  expect stars_in(tab, ".forecast") == "1 star"
}

test "a hint moves someone who's in a hopeless seat" {
  tab = open_tab("/")
  press_keys(tab, "n n n n up h")
  expect notice(tab) == "These seats can't work. The conductor asks Hank to move."
}

test "hints finish a large train around a good first seat" {
  train = each(Train { service: :express, day: 2 }, Train { service: :rush, day: 5 })
  tab = open_with(train, :triceratops, seat_at(0, 0))
  for count in 2..=train.service.commuters {
    tab.click("Hint")
    expect seated(tab).size == count
    expect whereabouts_of(tab, "Trish").ends_with("column 1, row 1, facing east.")
  }

  expect tab.is_enabled("Depart")
}

test "a hint says when a seat on a large train can't work" {
  tab = open_with(Train { service: :express, day: 1 }, :triceratops, seat_at(6, 0))
  tab.click("Hint")
  expect notice(tab) == "These seats can't work. The conductor asks Trish to move."
  expect not whereabouts_of(tab, "Trish").ends_with("column 7, row 1, facing east.")
}

test "a hint tells a bad seat from the good one beside it" {
  tab = open_with(first, :pteranodon, seat_at(1, 1))
  tab.click("Hint")
  expect notice(tab) == "These seats can't work. The conductor asks Terry to move."
  press_keys(tab, "ctrl+z n left h")
  expect notice(tab).ends_with("to a seat.") and seated(tab).size == 2
  expect whereabouts_of(tab, "Terry").ends_with("column 1, row 2, facing east.")
}

test "a hint that can't tell in time says that it isn't sure" {
  tab = open_with(Train { service: :express, day: 474 }, :stegosaurus, seat_at(4, 3))
  tab.click("Hint")
  expect notice(tab) == "The conductor isn't sure about these seats, but asks Stella to move."
}

test "a hint may settle a hard seat by looking for a way to grant the wishes" {
  tab = open_with(
    Train { service: :express, day: 474 },
    :stegosaurus,
    seat_at(1, 2, facing: :north),
  )
  tab.click("Hint")
  expect notice(tab) == "The conductor shows Gail to a seat."
}

test "a hint that can't tell about the wishes says so, and still moves nobody" {
  tab = open_with(Train { service: :express, day: 46 }, :stegosaurus, seat_at(2, 1))
  tab.click("Hint")
  expect notice(tab).ends_with("to a seat. The conductor isn't sure about the wishes.")
  expect seated(tab).size == 2
  expect whereabouts_of(tab, "Stella").ends_with("column 3, row 2, facing east.")
}

test "a hint that solves the train by moving someone still says why" {
  tab = open_tab("/")
  press_keys(tab, "h h h h escape n n n n backspace n n n n r r r up h")
  expect notice(tab)
    == "These seats can't work. The conductor asks Hank to move. Everyone fits now."
  expect tab.is_enabled("Depart")
}

test "a hint doesn't move someone out of the seat that the first hint gave" {
  tab = open_tab("/?train=express&day=7")
  press_keys(tab, "h left h ctrl+z ctrl+z")
  expect seated(tab).size == 1
  tab.press("h")
  expect notice(tab).ends_with("to a seat.") and seated(tab).size == 2
}

test "the conductor speaks first of the trouble that's on the screen" {
  tab = open_tab("/")
  press_keys(tab, "n n n up escape")
  expect notice(tab)
    == "Percy can't get on at Amber Gate, with no free floor to a door. Percy is in the doorway."
  tab.press("]")
  expect notice(tab)
    == "Percy can't get off at Cycad Cross, with no free floor to a door. Percy is in the doorway."
  expect tab.count("Show me") == 0
}

test "an old hint doesn't hide the trouble when its passenger is chosen again" {
  tab = open_tab("/")
  press_keys(tab, "n up right n up n n up h")
  expect notice(tab) == "These seats can't work. The conductor asks Terry to move."
  press_keys(tab, "escape n")
  expect notice(tab)
    == "Terry can't get on at Amber Gate, with no free floor to a door. Val is in the doorway."
}

test "the conductor tells of each hint when it's given, and never comes back to it" {
  set_time_limit(120s)
  tab = open_tab("/?train=early&day=1")
  moves = ["h", "h", "n", "n n n n n n", "escape", "left", "r r r r", "]", "ctrl+z ctrl+shift+z"]
  var rng = random.new(each(0..4))
  for _ in 0..20 {
    for key in moves[rng.below(moves.size)].words() {
      before = notice(tab)
      tab.press(key)
      is_of_a_hint = notice(tab).contains("The conductor")
      if key == "h" {
        expect is_of_a_hint or tab.is_enabled("Depart")
      } else {
        expect not is_of_a_hint or notice(tab) == before
      }
    }
  }
}

test "a passenger that's too long to lie across the car is told so" {
  tab = open_tab("/?train=early&day=1")
  press_keys(tab, "n r up")
  expect notice(tab) == "Dot can't sit in a wall or a fern. Move or turn to fit."
  expect seated(tab).is_empty()
}
