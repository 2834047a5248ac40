// The floor plan and the platform, while the player is planning.
import ../art/carriage { Carriage }
import ../art/dinosaur { Dinosaur, Footprint }
import ../art/layout
import ../art/scenery { Ground, Patterns, Platform }
import ../rules/passenger { Passenger }
import ../state/game
import ../words

pub view Scene() {
  <svg
    id="scene"
    class="scene"
    viewBox={layout.scene(game.plan).view_box()}
    role="img"
    aria-label="The car and the platform"
  >
    <Patterns/>
    <Ground plan={game.plan} distance={0.0}/>
    <Platform plan={game.plan} name=""/>
    <Carriage car={game.plan.car} doors_open={1.0}/>
    for who, passenger in game.plan.passengers key passenger.species {
      <Waiting who={who} passenger={passenger}/>
    }
  </svg>
}

view Waiting(who: Int, passenger: Passenger) {
  live slot = layout.slot(game.plan, who)

  <g class="waiting coat-{passenger.species.name}">
    <g transform={layout.waiting(game.plan, who, :east).transform()}>
      <Footprint class="footprint" cells={passenger.species.shape()}/>
      <Dinosaur species={passenger.species}/>
    </g>
    <text class="ticket" x={@slot.middle().x} y={@slot.bottom() - 20.0}>
      "{passenger.species.commuter} " <tspan>{words.ticket(passenger.ride)}</tspan>
    </text>
  </g>
}
