// Links that have seats in them.
import widgets/dialog
import widgets/toasts
import ./attempt { Question }
import ./game

// A test's browser always copies, so this port lets a test put one in its place that refuses.
pub port Copier {
  write(text: Str) within forever -> copied | refused
}

pub data BrowserCopier {}

pub BrowserCopier is Copier {
  fn write(self, text: Str) -> Copier.write {
    if await Clipboard.write(text) { :copied } else { :refused }
  }
}

// A link that the browser wouldn't copy, for the player to copy by hand.
pub var uncopied: Text? = none

pub action share() {
  restart if running

  link = game.link()
  if await Copier.write(link) is :copied {
    toasts.show("Copied a link to these seats.", kind: :success)
  } else {
    @uncopied = link
  }
}

pub fn close_uncopied() { @uncopied = none }

// Returns once the link has been dealt with, which may take an answer from the player.
pub fn receive(code: Str) {
  match game.receive(code) {
    :seated => {}
    :unreadable => toasts.show(
      "The link's seats can't be read. It may have been cut short.",
      kind: :warning,
      duration: 0s,
    )
    :must_ask(question) => if await ask(question) { _ = game.receive(code, agreed_to: question) }
  }
}

const what_undo_can_do = "Undo can bring yours back only in this tab, and only until you reload or "
  + "leave this puzzle, or play it in another tab."

// Returns true if the player says yes.
fn ask(question: Question) -> Bool {
  of_the_hint = match question {
    :about_seats => ""
    :about_seats_and_hint =>
      " A hint counts with the link's seats, and would still count after Undo."
  }

  await dialog.confirm(
    "Replace your seats?",
    detail: "This link has other seats for this puzzle. {what_undo_can_do}{of_the_hint}",
    accept: "Use the link's seats",
    decline: "Keep mine",
    is_destructive: true,
  )
}
