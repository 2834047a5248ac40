// What the conductor has to say, and the buttons under the scene.
import icons { Icon }
import ../state/commands
import ../state/game
import ../words

pub view Desk() {
  <section class="desk" aria-label="Controls">
    <div class="notice" class.trouble={game.refusal is not none or not game.blockages.is_empty()}>
      <p role="status">{@advice}</p>
      if game.refusal is none and game.blockages.first() is some(blockage) {
        if game.stretch_of(blockage) != game.stretch {
          <button class="small" on.click={game.scrub_to(game.stretch_of(blockage))}>
            "Show me"
          </button>
        }
      }
    </div>
    <div class="tools">
      <button disabled={game.hand is none} on.click={commands.run(:turn)}>
        <Icon name={icons.rotate_cw}/><span>"Turn"</span>
      </button>
      <button disabled={game.held_seat is none} on.click={commands.run(:send_back)}>
        <Icon name={icons.arrow_down_to_line}/><span>"Send back"</span>
      </button>
    </div>
  </section>
}

// The most pressing thing comes first.
live advice = advise()

fn advise() -> Text {
  if game.hand is some(hand) and game.refusal is some(refusal) {
    return words.explain_refusal(game.plan, hand.who, refusal)
  }

  if game.blockages.first() is some(blockage) { return words.explain_blockage(game.plan, blockage) }
  if game.is_solved {
    return "Everyone fits, and everyone can reach a door. All aboard!"
  }

  if game.hand is some(hand) { return words.introduce(game.plan.passengers[hand.who]) }
  waiting = game.plan.passengers.count(it => it.seat is none)
  if waiting == game.plan.passengers.size {
    "Drag each commuter into the car. Tap one to choose it, and again to turn it."
  } else {
    "{waiting.with_noun("commuter is", "commuters are")} still waiting for a seat."
  }
}
