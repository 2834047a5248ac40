// Plays the finished journey.
import ./game

pub var time = 0.0
pub var is_paused = false

pub live is_over = game.film is some(film) and @time >= film.length()

// For this long, a press where Depart was is taken to be a second press on Depart.
pub live has_just_left = pull_out.running

action pull_out() {
  restart if running

  await sleep(2s)
}

pub fn depart() {
  if not game.depart() { return }
  replay()
  pull_out()
}

pub fn replay() {
  wind_to(0.0)
  @is_paused = false
}

pub fn toggle_pause() { @is_paused = not @is_paused }

pub fn skip() {
  wind_to(game.film?.length() else return)
  pull_out.stop()
}

// Shows a stretch of the line. In the film, that's from the moment that the doors have shut.
pub fn scrub_to(stretch: Int) {
  game.scrub_to(stretch)
  if game.film is some(film) { wind_to(film.halts[game.stretch].departs) }
}

fn wind_to(moment: F64) {
  playing = game.film else return
  @time = min(moment, playing.length())
  game.scrub_to(playing.stop_at(@time))
}

task play {
  run while game.film is not none and not @is_paused and not @is_over

  var last_frame = await Window.next_frame()
  loop {
    now = await Window.next_frame()

    // A hidden tab gets no frames, so a long gap counts as a short one.
    wind_to(@time + min(now - last_frame, 250.0) / 1000.0)
    last_frame = now
  }
}
