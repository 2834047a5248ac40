import ./rules/car { Car }
import ./rules/samples { commuter }
import ./rules/service { Day }

fn rex_dot_and_ken() -> Plan {
  Plan(Car { width: 8, height: 4, doors: [2] }, [
    commuter(:tyrannosaurus, 0, 3), commuter(:diplodocus, 2, 5), commuter(:kentrosaurus, 0, 2),
  ])
}

test "a clash names only the track that the two have in common" {
  expect explain_refusal(rex_dot_and_ken(), 0, :taken_by(1))
    == "Rex would be sitting on Dot from Cycad Cross to Dig Site."
}

test "a hint says whom it sent back" {
  plan = rex_dot_and_ken()
  hint = Hint { who: 1, plan, goal: plan, was_seated: true, sent_back: [0, 2], is_sure: true }
  expect explain_hint(hint)
    == "These seats can't work. The conductor moves Dot, and sends Rex and Ken back."
  expect explain_hint(Hint { ..hint, is_sure: false })
    == "The conductor isn't sure about these seats, but moves Dot, and sends Rex and Ken back."
}

test "every stop has a name, and every stretch of every day a headline" (day: Day) {
  for service in Service.all {
    expect Set.of(List.filled_by(service.stops, stop => "{letter(stop)}")).size == service.stops
    for stretch in 0..service.stretches() {
      expect headline(Train { service, day }, stretch).starts_with("In the paper")
    }
  }
}
