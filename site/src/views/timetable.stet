// The line, with a small floor plan for each stretch, and everyone's ride drawn under it.
import icons { Icon }
import ../art/carriage { Box }
import ../art/dinosaur { Dinosaur, Footprint }
import ../art/layout
import ../rules/passenger { Passenger }
import ../state/game
import ../state/playback
import ../words
import ./help { HouseRules }
import ./scene { Alarm }
import ./share { HintWarning }
import ./wishes { WishList }

pub view Timetable() {
  live service = game.train.service
  live seated = game.preview.passengers.count(it => it.seat is not none)

  <section class="timetable" aria-label="Timetable">
    if game.warns_of_hint { <HintWarning/> }
    <header>
      <h2>{words.stretch_name(game.stretch)}</h2>
      <p>"{@seated} of {game.plan.passengers.size} seated"</p>
    </header>
    <div class="chart" style.--stretches={@service.stretches()} style.--shown={game.stretch}>
      <div class="band"></div>
      <Line/>
      <div class="riders">
        <ul class="rides">
          for who, passenger in game.preview.passengers key passenger.species {
            <li><RideBar who={who} passenger={passenger}/></li>
          }
        </ul>
        <WishList/>
      </div>
    </div>
    // The first trains leave room for the rules, and that's when they're needed.
    if @service is :dawn | :early { <HouseRules/> }
  </section>
}

// An invisible slider lies over the whole line, so it can be scrubbed from anywhere on it.
view Line() {
  live service = game.train.service

  <div class="line-map">
    <ol class="stops">
      for stop in 0..@service.stops {
        <li><b>{words.letter(stop)}</b> <span>{words.station(stop)}</span></li>
      }
    </ol>
    <div
      class="engine"
      class.running={game.film is not none}
      style.--at={game.film?.progress(playback.time) else (F64(game.stretch) + 0.5)}
    >
      <Icon name={icons.move_horizontal}/>
    </div>
    <div class="thumbnails">
      for stretch in 0..@service.stretches() { <Thumbnail stretch={stretch}/> }
    </div>
    <input
      type="range"
      aria-label="Stretch of the line"
      aria-valuetext={words.stretch_name(game.stretch)}
      min="0"
      max={@service.stretches() - 1}
      value={game.stretch}
      on.input={playback.scrub_to(value)}
      on.keydown={if event.key.starts_with("Arrow") { event.stop_propagation() }}
    />
  </div>
}

view Thumbnail(stretch: Int) {
  live floor = layout.floor(game.plan.car)

  <svg
    class="thumbnail"
    class.shown={stretch == game.stretch}
    viewBox={@floor.grown(30.0).view_box()}
    aria-hidden="true"
  >
    <Box class="outside" area={@floor.grown(30.0)} rx="50"/>
    <Box class="inside" area={@floor} rx="20"/>
    for x in game.plan.car.doors {
      <rect class="inside" x={x * 100 - 40} y={@floor.bottom() - 5.0} width="80" height="35"/>
    }
    for cell in game.plan.car.ferns key cell.x {
      <circle class="outside" cx={cell.x * 100} cy={cell.y * 100} r="34"/>
    }
    for passenger in game.preview.passengers key passenger.species {
      if passenger.is_aboard(stretch) {
        <Footprint class="footprint coat-{passenger.species.name}" cells={passenger.cells()}/>
      }
    }
    if game.blockages.any(it => game.stretch_of(it) == stretch) {
      <Alarm transform="translate({@floor.right() - 55.0} {@floor.top + 55.0}) scale(3.4)"/>
    }
  </svg>
}

view RideBar(who: Size, passenger: Passenger) {
  live species = passenger.species

  <button
    class="ride plain coat-{@species.name}"
    class.seated={passenger.seat is not none}
    class.blocked={game.blockages.any(it => it.who == who)}
    style.--boards={passenger.ride.boards}
    style.--leaves={passenger.ride.leaves}
    disabled={game.film is not none}
    aria-pressed={game.is_held(who)}
    aria-label="{words.introduce(passenger)} {words.whereabouts(passenger)}"
    aria-describedby={if game.wish_of(who) is not none { "wish-{who}" }}
    on.click={if game.is_held(who) { game.put_down() } else { game.pick(who) }}
  >
    <svg viewBox={layout.around(@species.shape()).view_box()} aria-hidden="true">
      <Dinosaur species={@species}/>
    </svg>
    <span>{@species.commuter}</span>
  </button>
}
