// A puzzle about fitting dinosaurs into a train car, as they get on and off along the line.
import ./state/commands
import ./views/desk { Desk }
import ./views/scene { Scene }
import ./views/timetable { Timetable }

view Page() {
  <div class="page" on.keydown={commands.press(event)}>
    <header class="masthead"><h1>"The Dinosaur Commute"</h1></header>
    <main>
      <div class="stage"><Scene/></div>
      <Desk/>
      <Timetable/>
    </main>
  </div>
}
