// The floor plan and the platform, while the player is planning.
import ../art/carriage { Box, Carriage }
import ../art/dinosaur { Dinosaur, Footprint }
import ../art/layout
import ../art/point { middle_of }
import ../art/scenery { Ground, Patterns, Platform }
import ../rules/access
import ../rules/passenger { Passenger }
import ../rules/wish { Wish }
import ../state/figures { Figure }
import ../state/game
import ../state/pointer
import ../words
import ./wishes { Mark }

pub view Scene() {
  <svg
    id="scene"
    class="scene planning"
    viewBox={layout.scene(game.plan).view_box()}
    role="img"
    aria-label="The car and the platform"
    tabindex="-1"
    on.pointerdown={pointer.down(event)}
    on.pointermove={pointer.move(event)}
    on.pointerup={pointer.up(event)}
    on.pointercancel={pointer.cancel()}
    on.contextmenu.prevent={pointer.right_click(event)}
  >
    <Patterns/>
    <Ground plan={game.plan} distance={0.0}/>
    <Platform plan={game.plan} name=""/>
    <Carriage car={game.plan.car} doors_open={1.0}/>
    <Aisle/>
    for who, passenger in game.preview.passengers key who {
      <Slot who={who} passenger={passenger}/>
    }
    if pointer.dragged_to is not none and game.hand is some(hand) and game.held_seat is some(seat) {
      species = game.plan.passengers[hand.who].species
      <Footprint class="footprint landing coat-{species.name}" cells={seat.cells(species)}/>
    }
    for (figure, part) in figures.layers key (figure.who, part) {
      match part {
        :body => <Commuter figure={figure}/>
        :signs => {
          if game.wish_of(figure.who) is some(wish) { <Marks wish={wish} figure={figure}/> }
          if figure.presence == :aboard and figures.is_boxed_in(figure.who) {
            <Alarm transform="translate({figure.pose.at.pair()})"/>
          }
        }
      }
    }
    for cell in figures.contested key (cell.x, cell.y) {
      <g class="contested" transform="translate({middle_of(cell).pair()})">
        <rect x="-45" y="-45" width="90" height="90" rx="14"/>
        <path d="M -16 -16 L 16 16 M -16 16 L 16 -16"/>
      </g>
    }
  </svg>
}

// A wisher has one mark on its patch of platform, and another that goes with it in the car.
view Marks(wish: Wish, figure: Figure) {
  live state = wish.state(game.preview)

  <g class="marks coat-{game.plan.passengers[wish.who].species.name}">
    <Mark
      kind={wish.kind}
      state={@state}
      transform={layout.mark_on_platform(game.plan, wish.who).transform()}
    />
    if figures.has_mark_in_car(figure) {
      <Mark
        kind={wish.kind}
        state={@state}
        transform={layout.mark_in_car(figure.pose.at).transform()}
      />
    }
  </g>
}

// This marks a passenger that's boxed in.
pub view Alarm(...g) {<g class="alarm" ...><circle r="24"/><path d="M 0 -12 V 2 M 0 12 v 0.1"/></g>}

// The free floor that leads to a door is lit.
view Aisle() {
  live aisle = access.aisle_along(game.preview, game.stretch)

  for cell in game.plan.car.floor() key (cell.x, cell.y) {
    <Box
      class="aisle"
      class.lit={@aisle.has(cell)}
      area={layout.around([cell]).grown(-3.0)}
      rx="9"
    />
  }
}

// A passenger's place on the platform keeps its ticket, and its outline once it has a seat.
view Slot(who: Int, passenger: Passenger) {
  live area = layout.slot(game.plan, who)
  live is_seated = passenger.seat is not none

  <g
    class="slot coat-{passenger.species.name}"
    class.held={game.is_held(who)}
    class.seated={@is_seated}
  >
    <Box class="patch" area={@area.grown(-4.0)} rx="16"/>
    if @is_seated {
      <Footprint
        class="footprint"
        transform={layout.waiting(game.plan, who, :east).transform()}
        cells={passenger.species.shape()}
      />
      <path
        class="tick"
        transform="translate({layout.standing_spot(game.plan, who).pair()})"
        d="M -15 0 l 10 11 l 20 -22"
      />
    }
    <text class="ticket" x={@area.middle().x} y={@area.bottom() - 18.0}>
      "{passenger.species.commuter} " <tspan>{words.ticket(passenger.ride)}</tspan>
    </text>
  </g>
}

// The pose is a matrix in a style, so that a transition glides there and turns the short way round.
view Commuter(figure: Figure) {
  live species = figure.passenger.species
  live (x_axis, at) = (figure.pose.x_axis(), figure.pose.at)

  <g
    class="figure coat-{@species.name}"
    class.held={game.is_held(figure.who)}
    data-presence={figure.presence}
    style.transform="matrix({@x_axis.x}, {@x_axis.y}, {-@x_axis.y}, {@x_axis.x}, {@at.x}, {@at.y})"
  >
    <Footprint class="halo" cells={@species.shape()}/>
    <Footprint class="footprint" cells={@species.shape()}/>
    <Dinosaur species={@species} mood={figure.mood}/>
  </g>
}
