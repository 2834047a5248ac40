// A puzzle about fitting dinosaurs into a train car, as they get on and off along the line.
import ./state/commands
import ./state/playback
import ./views/desk { Desk }
import ./views/journey { JourneyDesk, JourneyScene }
import ./views/scene { Scene }
import ./views/timetable { Timetable }

view Page() {
  <div class="page" on.keydown={commands.press(event)}>
    <header class="masthead"><h1>"The Dinosaur Commute"</h1></header>
    <main>
      if playback.film is some(film) {
        <div class="stage"><JourneyScene film={film}/></div>
        <JourneyDesk film={film}/>
      } else {
        <div class="stage"><Scene/></div>
        <Desk/>
      }
      <Timetable/>
    </main>
  </div>
}
