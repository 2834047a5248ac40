// What the conductor has to say, and the buttons under the scene.
import icons { Icon }
import ../rules/access { Blockage }
import ../rules/hint { Hint }
import ../state/commands
import ../state/game
import ../words
import ./rating { Rating }

// More letters than this may need a third line on a narrow screen.
const long_advice = 80

pub view Desk() {
  <section class="desk" aria-label="Controls">
    <div
      class="notice"
      class.wordy={@advice.size > long_advice}
      class.trouble={game.refusal is not none or @nearest_blockage is not none}
    >
      <p role="status">{@advice}</p>
      if game.refusal is none and @nearest_blockage is some(blockage) {
        if game.stretch_of(blockage) != game.stretch {
          <button class="small" on.click={game.scrub_to(game.stretch_of(blockage))}>
            "Show me"
          </button>
        }
      }
      if game.is_solved {
        <div id="forecast" class="forecast">"Would earn " <Rating stars={game.forecast}/></div>
      }
    </div>
    <div class="tools">
      <Tool action={:turn} icon={icons.rotate_cw} label="Turn" is_ready={game.hand is not none}/>
      <Tool
        action={:send_back}
        icon={icons.arrow_down_to_line}
        label="Send back"
        is_ready={game.held_seat is not none}
      />
      <Tool action={:undo} icon={icons.undo_2} label="Undo" is_ready={game.can_undo}/>
      <Tool action={:redo} icon={icons.redo_2} label="Redo" is_ready={game.can_redo}/>
      <Tool action={:clear} icon={icons.eraser} label="Clear" is_ready={game.has_anyone_sat}/>
      <Tool action={:hint} icon={icons.lightbulb} label="Hint" is_ready={not game.is_solved}/>
      <button
        class="primary onward"
        disabled={not game.is_solved}
        aria-describedby={if game.is_solved { "forecast" }}
        on.click={commands.run(:depart)}
      >
        "Depart" <Icon name={icons.arrow_right}/>
      </button>
    </div>
  </section>
}

view Tool(action: commands.Action, icon: icons.Drawing, label: Str, is_ready: Bool) {
  <button class="ghost" disabled={not is_ready} on.click={commands.run(action)}>
    <Icon name={icon}/><span>{label}</span>
  </button>
}

// A hint that solves the train is only explained if it moved somebody, or a wish was out of reach.
live told_hint: Hint? = if game.is_solved and game.fresh_hint?.prospect == :grantable {
  none
} else {
  game.fresh_hint
}

// Trouble on the stretch that's showing is told first, and all of it waits while a hint is
// explained.
live nearest_blockage: Blockage? = if @told_hint is not none {
  none
} else {
  game.blockages.min_by(it => (game.stretch_of(it) - game.stretch).abs())
}

// Choosing a commuter tells its wish, unless it was a hint that chose it.
live chosen_wish: Text = match game.wishes.first_where(it => game.is_held(it.who)) {
  some(wish) if game.fresh_hint is none => " {words.explain_wish(game.preview, wish)}"
  else => ""
}

// The most pressing thing comes first.
live advice = advise()

fn advise() -> Text {
  if game.hand is some(hand) and game.refusal is some(refusal) {
    return words.explain_refusal(game.plan, hand.who, refusal)
  }

  if @told_hint is some(hint) {
    return words.explain_hint(hint) + if game.is_solved { " Everyone fits now." } else { "" }
  }

  if @nearest_blockage is some(blockage) { return words.explain_blockage(game.preview, blockage) }
  if game.is_solved {
    return "Everyone fits, and everyone can reach a door. All aboard!" + @chosen_wish
  }

  if game.hand is some(hand) {
    return words.introduce(game.plan.passengers[hand.who]) + @chosen_wish
  }

  waiting = game.plan.passengers.count(it => it.seat is none)
  if waiting == game.plan.passengers.size {
    "Drag each commuter into the car. Tap one to choose it, and again to turn it."
  } else {
    "{waiting.with_noun("commuter is", "commuters are")} still waiting for a seat."
  }
}
