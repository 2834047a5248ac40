// The finished journey: its scene, its controls and its ending.
import icons { Icon }
import ../art/carriage { Carriage }
import ../art/dinosaur { Dinosaur }
import ../art/film { Actor, Film }
import ../art/layout
import ../art/scenery { Ground, Patterns, Platform }
import ../rules/species { Species }
import ../state/address
import ../state/game
import ../state/playback
import ../words
import ./rating { Rating }

pub view JourneyScene(film: Film) {
  live plan = film.plan

  <svg
    class="scene journey"
    viewBox={layout.scene(@plan).view_box()}
    role="img"
    aria-label="The journey"
  >
    <Patterns/>
    <Ground plan={@plan} distance={-film.platform_offset(0, playback.time)}/>
    for stop in 0..film.halts.size {
      <g transform="translate({film.platform_offset(stop, playback.time)} 0)">
        <Platform plan={@plan} name={words.station(stop)}/>
      </g>
    }
    <Carriage car={@plan.car} doors_open={film.doors_open(playback.time)}/>
    for who, passenger in @plan.passengers key passenger.species {
      <Player species={passenger.species} actor={film.actor(who, playback.time)}/>
    }
  </svg>
  if playback.is_over { <Ending film={film}/> }
}

view Player(species: Species, actor: Actor) {
  live mood = actor.mood

  <g class="actor coat-{species.name}" data-doing={actor.doing} transform={actor.pose.transform()}>
    <Dinosaur species={species} mood={@mood}/>
  </g>
}

view Ending(film: Film) {
  <section class="ending" aria-label="The end of the line">
    <p class="paper-name">"The Daily Fossil"</p>
    <h2>"Everyone gets to work"</h2>
    <p>{words.report(film.plan, game.train.service)}</p>
    <Rating stars={game.earnings}/>
    <p class="review">{words.review(film.plan, game.wishes, game.earnings)}</p>
  </section>
}

pub view JourneyDesk(film: Film) {
  live stop = film.stop_at(playback.time)
  live is_moving = film.since_departure(playback.time) > 0.0

  <section class="desk" aria-label="Controls">
    <div class="notice">
      <p role="status">
        if @is_moving {
          {words.headline(game.train, @stop)}
        } else {
          {words.announce(film.plan, @stop)}
        }
      </p>
    </div>
    <div class="tools">
      <button class="ghost" on.click={game.return_to_planning()}>
        <Icon name={icons.pencil}/><span>"Back to the plan"</span>
      </button>
      <button
        class="ghost"
        autofocus
        on.click={if playback.is_over { playback.replay() } else { playback.toggle_pause() }}
      >
        if playback.is_over {
          <Icon name={icons.rotate_ccw}/><span>"Watch again"</span>
        } else if playback.is_paused {
          <Icon name={icons.play}/><span>"Play"</span>
        } else {
          <Icon name={icons.pause}/><span>"Pause"</span>
        }
      </button>
      <button class="ghost" disabled={playback.is_over} on.click={playback.skip()}>
        <Icon name={icons.skip_forward}/><span>"Skip to the end"</span>
      </button>
      if game.train.following() is some(next) {
        <a
          class="button onward"
          class.primary={playback.is_over}
          role="link"
          href={if not playback.has_just_left { address.of(next) }}
          aria-disabled={playback.has_just_left}
        >
          "Next train" <Icon name={icons.arrow_right}/>
        </a>
      }
    </div>
  </section>
}
