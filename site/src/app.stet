// A puzzle about fitting dinosaurs into a train car, as they get on and off along the line.
import router
import widgets/dialog
import widgets/toasts
import ./state/address
import ./state/attempt { Attempt }
import ./state/commands
import ./state/diary
import ./state/game
import ./state/pointer
import ./state/sharing { BrowserCopier, Copier }
import ./views/desk { Desk }
import ./views/journey { JourneyDesk, JourneyScene }
import ./views/masthead { Masthead }
import ./views/scene { Scene }
import ./views/timetable { Timetable }

// A link's seats count as agreed to only once the player has said yes.
claim before Attempt.receive(agreed_to: agreed_to) {
  if agreed_to is not none { dialog.confirm returned true }
}

with Copier = BrowserCopier {}

task follow_the_address {
  restart on address.train

  wanted = address.train else game.train
  if wanted != game.train {
    pointer.cancel()
    game.open(wanted)
  }

  diary.note_visit(wanted)
  if address.code is some(code) { await sharing.receive(code) }
  if address.train is none or address.code is not none { router.replace(address.of(wanted)) }
}

view Page() {
  <div class="page" on.keydown={commands.press(event)}>
    <Masthead/>
    <main key={game.train}>
      if game.film is some(film) {
        <div class="stage"><JourneyScene film={film}/></div>
        <JourneyDesk film={film}/>
      } else {
        <div class="stage"><Scene/></div>
        <Desk/>
      }
      <Timetable/>
    </main>
    <dialog.ConfirmDialog/>
    <toasts.ToastList/>
  </div>
}
