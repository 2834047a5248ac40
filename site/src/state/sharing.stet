// Links that have seats in them.
import widgets/dialog
import widgets/toasts
import ./game

// Returns once the link has been dealt with, which may take an answer from the player.
pub fn receive(code: Str) {
  match game.receive(code, false) {
    :seated => {}
    :unreadable => toasts.show(
      "The link's seats can't be read. It may have been cut short.",
      kind: :warning,
      duration: 0s,
    )
    :must_ask(brings_a_hint) => {
      warning = if brings_a_hint { " A hint counts with the link's, even if you undo." } else { "" }
      is_agreed = await dialog.confirm(
        "Replace your seats?",
        detail: "This link has other seats for this puzzle. Undo can bring yours back.{warning}",
        accept: "Use the link's seats",
        decline: "Keep mine",
        is_destructive: true,
      )
      if is_agreed { _ = game.receive(code, true) }
    }
  }
}
