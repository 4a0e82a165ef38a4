// The parts of a room that never move.
import ../rules/chute { Mouth }
import ../rules/floor { Bumper }
import ../rules/plan { Dial, Unit }
import ../rules/room { Room }
import ../rules/vector { Vector }
import ./shapes { line_through, moved_to, placed, point }
import ./tube

pub view Floor(room: Room) {
  <defs>
    <pattern
      id="parquet"
      width="120"
      height="120"
      patternUnits="userSpaceOnUse"
      patternTransform="rotate(45)"
    >
      <rect width="120" height="120" fill="#e4c99b"/>
      <path d="M0 0h60v60H0zM60 60h60v60H60z" fill="#dfc190"/>
      <path
        class="seams"
        d="M0 0h120M0 60h120M0 0v120M60 0v120M0 20h60M0 40h60M60 80h60M60 100h60M80 0v60M100 0v60M20 60v60M40 60v60"
      />
    </pattern>
    <radialGradient id="lamplight" r="0.75">
      <stop offset="0" stop-color="#fff6dd" stop-opacity="0.3"/>
      <stop offset="0.6" stop-color="#d9b884" stop-opacity="0.1"/>
      <stop offset="1" stop-color="#6b4317" stop-opacity="0.35"/>
    </radialGradient>
    <clipPath id="floor"><rect width={floor.width} height={floor.height}/></clipPath>
  </defs>
  <rect
    class="gutter"
    x="-22"
    y="-22"
    width={floor.width + 44.0}
    height={floor.height + 44.0}
    rx="14"
  />
  <rect width={floor.width} height={floor.height} rx="3" fill="url(#parquet)"/>
  <rect width={floor.width} height={floor.height} rx="3" fill="url(#lamplight)"/>
  <Counter room={room}/>
}

// A mat, with a fan that shows how far the throw can be turned.
view Counter(room: Room) {
  live left = Vector(96.0, 0.0).turned(Unit.degrees.from_steps(Dial.aim.low))
  live right = Vector(96.0, 0.0).turned(Unit.degrees.from_steps(Dial.aim.high))

  <g class="counter" transform={placed(room.counter, room.facing)}>
    <path d="M0 0 L{point(@left)} A96 96 0 0 1 {point(@right)} Z"/>
    <circle r="39"/>
  </g>
}

pub view Bumpers(bumpers: [Bumper]) {
  for i, bumper in bumpers key i {
    spine = line_through([bumper.from, bumper.to])
    <g class="bumper">
      <path class="shadow" d={spine} stroke-width={2.0 * bumper.radius} transform="translate(3 5)"/>
      <path class="rubber" d={spine} stroke-width={2.0 * bumper.radius}/>
      <path class="trim" d={spine} stroke-width={2.0 * bumper.radius - 15.0}/>
      if bumper.from == bumper.to {
        <g transform={moved_to(bumper.from)}>
          <circle class="cap" r={bumper.radius - 12.0}/>
          <circle class="fluting" r={bumper.radius - 22.0} pathLength="48"/>
          <text>"POST"</text>
        </g>
      }
    </g>
  }
}

// `children` are drawn inside the tube.
pub view Chute(room: Room, children: view()) {
  live route = line_through(tube.route(room))

  <g class="tube">
    <path class="casing" d={@route}/>
    <path class="glass" d={@route}/>
    <path class="current" d={@route}/>
    children()
  </g>
  <Hood mouth={room.inlet} label="IN" class="inlet"/>
  <Hood mouth={room.outlet} label="OUT" class="outlet"/>
}

view Hood(mouth: Mouth, label: Str, ...g) {
  live half = chute.half_width

  <g ... transform={placed(mouth.center, mouth.side.inward)}>
    <path
      class="hood"
      d="M0 {-@half - 8.0} h-16 L-60 -54 q-6 6 -6 14 V40 q0 8 6 14 L-16 {@half + 8.0} H0 Z"
    />
    <path class="lip" d="M-4 {-@half} V{@half}"/>
    <text
      class="plate"
      transform="translate(-46 0) rotate({if mouth.side == :bottom { 90 } else { -90 }})"
    >
      {label}
    </text>
  </g>
}
