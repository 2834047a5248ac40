// The train, seen from above, with the roof off one car.
import ../rules/car { Car }
import ./layout { Area, wall }
import ./point { middle_of }

pub view Box(area: Area, ...rect) {
  <rect x={area.left} y={area.top} width={area.width} height={area.height} .../>
}

// `doors_open` runs from 0, for shut, to 1.
pub view Carriage(car: Car, doors_open: F64) {
  live floor = layout.floor(car)
  live shell = @floor.grown(wall)

  <Neighbors shell={@shell}/>
  <Box class="shadow" area={Area { ..@shell, top: @shell.top + 9.0 }} rx="30"/>
  <Box class="shell" area={@shell} rx="30"/>
  <Box class="floor" area={@floor} rx="8"/>
  for cell in car.floor() key (cell.x, cell.y) {
    <Box class="tile" area={layout.around([cell]).grown(-3.0)} rx="9"/>
  }
  for x in 0..car.width {
    <rect class="window" x={x * 100 - 34} y={@shell.top + 6.0} width="68" height="10" rx="5"/>
    if not car.doors.has(x) {
      <rect
        class="window"
        x={x * 100 - 34}
        y={@floor.bottom() + 6.0}
        width="68"
        height="10"
        rx="5"
      />
    }
  }
  for x in car.doors {
    <g transform="translate({x * 100} {@floor.bottom()})"><Door open={doors_open}/></g>
  }
  for cell in car.ferns key (cell.x, cell.y) {
    <g class="potted" transform="translate({middle_of(cell).pair()})">
      <circle class="pot" r="31"/>
      <use href="#fern" transform="scale(0.9)"/>
    </g>
  }
}

view Door(open: F64) {
  <g class="door" data-open={open.to_fixed(1)}>
    <rect class="sill" x="-46" y="-1" width="92" height={24.0 + 10.0 * open}/>
    for side in [-1, 1] {
      <rect
        class="leaf"
        transform="scale({side} 1) translate({open * 42.0} 0)"
        y="12"
        width="46"
        height="13"
        rx="3"
      />
    }
  </g>
}

// The car behind, and the engine in front.
view Neighbors(shell: Area) {
  live behind = Area { ..shell, left: shell.left - 1230.0, width: 1200.0 }
  live engine = Area { ..shell, left: shell.right() + 30.0, width: 620.0 }
  live middle = shell.middle().y

  <rect
    class="coupling"
    x={shell.left - 40.0}
    y={@middle - 50.0}
    width={shell.width + 80.0}
    height="100"
  />
  <Box class="shell" area={@behind} rx="30"/>
  <Box class="roof" area={@behind.grown(-24.0)} rx="18"/>
  for i in 0..8 {
    <rect
      class="vent"
      x={@behind.right() - 120.0 - F64(i) * 140.0}
      y={@middle - 45.0}
      width="56"
      height="90"
      rx="12"
    />
  }
  <g transform="translate({@engine.left} {@middle})">
    <path class="brass" d="M 600 -140 L 720 0 L 600 140 Z"/>
  </g>
  <Box class="shell" area={@engine} rx="30"/>
  <Box class="roof" area={Area { ..@engine, width: 190.0 }.grown(-24.0)} rx="18"/>
  <g transform="translate({@engine.left} {@middle})">
    <rect class="boiler" x="180" y="-110" width="420" height="220" rx="44"/>
    for x in [230, 400] {
      <rect class="brass" x={x} y="-110" width="14" height="220"/>
    }
    <circle class="brass" cx="322" r="42"/>
    <circle class="chimney" cx="510" r="46"/>
  </g>
}
