// How to play.
import icons { Icon }
import widgets/dialog
import widgets/shortcuts
import ../rules/wish { Kind }
import ../state/commands
import ../words
import ./rating { Rating }
import ./wishes { Bullet }

pub view HelpButton() {
  var is_open = false

  <button class="ghost icon" aria-label="How to play" on.click={@is_open = true}>
    <Icon name={icons.circle_question_mark}/>
  </button>
  if @is_open {
    <dialog.Dialog class="how-to-play" aria-labelledby="how-to-play" on.close={@is_open = false}>
      <header>
        <h2 id="how-to-play">"How to play"</h2>
        <button class="ghost icon" aria-label="Close" on.click={@is_open = false}>
          <Icon name={icons.x}/>
        </button>
      </header>
      <div class="columns">
        <div>
          <HouseRules/>
          <p>
            "Drag a commuter to move it. To seat one that's waiting, you can also tap it and then tap the floor. "
            "Tap it again, or right-click, to turn it. "
            "Anyone that it will meet elsewhere on its ride shows faintly."
          </p>
          <p>
            "Every train can be solved. A hint seats one commuter. It moves someone only if your seats can't work, or if it says that it isn't sure."
          </p>
          <p>"Share copies a link to your seats, for a friend or for another device."</p>
        </div>
        <shortcuts.Sheet commands={commands.all}/>
      </div>
      <div class="columns"><AboutWishes/><AboutStars/></div>
    </dialog.Dialog>
  }
}

view AboutWishes() {
  <section>
    <h3>"Wishes"</h3>
    <p>
      "Some commuters have a wish. Choose one to read it, or look under the timetable. It may be for:"
    </p>
    <ul class="wishes">
      for kind in Kind.all {
        other = if kind == :warm_seat {
          "someone who gets off where they get on"
        } else {
          "a fellow rider"
        }
        <li><Bullet kind={kind} state={:open}/><span>{words.desire(kind, other)}</span></li>
      }
    </ul>
    <p>
      "Touching means side to side. A wish is open, with a dashed rim, until everyone it concerns is seated. "
      "Then it's granted, with a tick, or missed, with a cross. "
      "A train's wishes can all be granted together, but it can leave without."
    </p>
  </section>
}

view AboutStars() {
  <section>
    <h3>"Stars"</h3>
    <p><Rating stars={1}/> " for departing, if a hint counts."</p>
    <p><Rating stars={2}/> " if no hint counts."</p>
    <p><Rating stars={3}/> " if no hint counts, and every wish is granted."</p>
    <p>
      "A hint counts until the car is next empty, even if you undo it. It comes back with any seats that Undo or Redo brings back, and goes with a link to them. "
      "Each puzzle keeps its best. Choose the day's number to see them all on your season ticket."
    </p>
  </section>
}

pub view HouseRules() {
  <ol class="house-rules">
    <li><b>"Seat everyone. "</b> "Each commuter keeps one seat for the whole ride."</li>
    <li>
      <b>"Use the floor twice. "</b>
      "Two commuters can have the same square if their rides don't overlap. Slide along the line to see who is aboard when."
    </li>
    <li>
      <b>"Leave an aisle. "</b>
      "The lit floor leads to a door. Each commuter has to touch it on the first and the last stretch of their ride, and nobody makes way."
    </li>
  </ol>
}
