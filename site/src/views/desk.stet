// What the conductor has to say, and the buttons under the scene.
import icons { Icon }
import ../state/commands
import ../state/conductor
import ../state/game
import ./rating { Rating }

// More letters than this may need a third line on a narrow screen.
const long_advice = 80

pub view Desk() {
  live advice = conductor.advice

  <section class="desk" aria-label="Controls">
    <div
      class="notice"
      class.wordy={@advice.text.size > long_advice}
      class.trouble={@advice.is_trouble}
    >
      <p role="status">{@advice.text}</p>
      if @advice.trouble_elsewhere is some(stretch) {
        <button class="small" on.click={game.scrub_to(stretch)}>"Show me"</button>
      }
      if game.is_solved {
        <div id="forecast" class="forecast">"Would earn " <Rating stars={game.forecast}/></div>
      }
    </div>
    <div class="tools">
      <Tool action={:turn} icon={icons.rotate_cw} label="Turn" is_ready={game.hand is not none}/>
      <Tool
        action={:send_back}
        icon={icons.arrow_down_to_line}
        label="Send back"
        is_ready={game.held_seat is not none}
      />
      <Tool action={:undo} icon={icons.undo_2} label="Undo" is_ready={game.can_undo}/>
      <Tool action={:redo} icon={icons.redo_2} label="Redo" is_ready={game.can_redo}/>
      <Tool action={:clear} icon={icons.eraser} label="Clear" is_ready={game.has_anyone_sat}/>
      <Tool action={:hint} icon={icons.lightbulb} label="Hint" is_ready={not game.is_solved}/>
      <button
        class="primary onward"
        disabled={not game.is_solved}
        aria-describedby={if game.is_solved { "forecast" }}
        on.click={commands.run(:depart)}
      >
        "Depart" <Icon name={icons.arrow_right}/>
      </button>
    </div>
  </section>
}

view Tool(action: commands.Action, icon: icons.Drawing, label: Str, is_ready: Bool) {
  <button class="ghost" disabled={not is_ready} on.click={commands.run(action)}>
    <Icon name={icon}/><span>{label}</span>
  </button>
}
