// The Share button, the link if the browser wouldn't copy it, and the warning of a link's hint.
import browser
import icons { Icon }
import widgets/dialog
import ../state/commands
import ../state/game
import ../state/sharing

pub view ShareButton() {
  <button
    class="ghost icon"
    aria-label="Share"
    title="Share these seats"
    disabled={not game.has_anyone_sat}
    on.click={commands.run(:share)}
  >
    <Icon name={icons.share_2}/>
  </button>
  if sharing.uncopied is some(link) {
    <dialog.Dialog class="uncopied" aria-labelledby="uncopied" on.close={sharing.close_uncopied()}>
      <header>
        <h2 id="uncopied">"Copy this link"</h2>
        <button class="ghost icon" aria-label="Close" on.click={sharing.close_uncopied()}>
          <Icon name={icons.x}/>
        </button>
      </header>
      <p>"The browser wouldn't copy it for you."</p>
      <textarea
        aria-label="Link"
        rows="4"
        readonly
        autofocus
        value={link}
        on.mount={element.select()}
      ></textarea>
    </dialog.Dialog>
  }
}

// This takes room of its own, since a toast would cover the rides' buttons on a phone.
pub view HintWarning() {
  <div id="hint-warning" class="hint-warning" on.mount={Window.scroll_into_view("hint-warning")}>
    <p role="alert">
      "A hint counts with the link's seats, so they can earn only one star. Clearing the car ends that."
    </p>
    <button class="ghost icon" aria-label="Dismiss" on.click={game.dismiss_warning()}>
      <Icon name={icons.x}/>
    </button>
  </div>
}
