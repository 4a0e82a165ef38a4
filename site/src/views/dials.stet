// The sliders for the six numbers of a plan.
import icons { Icon }
import ../game
import ../rules/plan { Dial }
import ../rules/survey { survey }
import ./figure { Figure }
import ./units

// A browser has begun to scroll, if it's going to, by the time that a finger has gone this far.
const drag_pixels = 16.0

pub view Dials() {
  <div class="dials">
    <fieldset class="younger">
      <legend>"You throw the parcel"</legend>
      <Slider dial={:aim}/>
      <Slider dial={:speed}/>
    </fieldset>
    <fieldset class="older">
      <legend>"Its older self comes out"</legend>
      <Slider dial={:exit_tick}/>
      <Slider dial={:exit_place}/>
      <Slider dial={:exit_angle}/>
      <Slider dial={:exit_speed}/>
    </fieldset>
    <p class="key">
      <span class="collides">"They collide"</span>
      <span class="goes_in">"It goes in the chute"</span>
    </p>
  </div>
}

view Slider(dial: Dial) {
  live name = units.dial_name(dial)
  live is_pinned = game.pins.has(dial)

  <div class="slider {dial.name}">
    <button
      class="plain pin"
      aria-label="Pin {@name}"
      aria-pressed={@is_pinned}
      on.click={game.toggle_pin(dial)}
    >
      <Icon name={icons.pin}/>
    </button>
    <label for="dial-{dial.name}">{@name}</label>
    <Figure dial={dial} class="setting"/>
    <Stepper dial={dial} step={-1} aria-label="{@name} down"/>
    <Groove dial={dial} id="dial-{dial.name}"/>
    <Stepper dial={dial} step={1} aria-label="{@name} up"/>
  </div>
}

// A browser moves a slider as soon as a finger lands on it, though that finger may go on to scroll.
// So the setting is held back until the finger lifts, or drags sideways.
view Groove(dial: Dial, ...input) {
  var landing: PointerEvent? = none
  var held_back: Int? = none

  live setting = game.plan.get(dial)

  fn turn(to: Int) {
    if @landing is none { game.adjust(game.plan.turned(dial, to)) } else { @held_back = to }
  }

  fn accept() {
    @landing = none
    if @held_back.take() is some(to) { turn(to) }
  }

  fn follow(event: PointerEvent) {
    from = @landing else return
    (right, down) = (event.client_x - from.client_x, event.client_y - from.client_y)
    if event.id == from.id and right.abs() > max(drag_pixels, down.abs()) { accept() }
  }

  // A finger that scrolls sends no more pointer events, but it's still on the slider until this.
  fn end_touch() {
    @landing = none
    @held_back = none
    game.end_gesture()
  }

  <div class="groove" on.pointermove={follow(event)}>
    <Prospects dial={dial}/>
    <input
      ...
      type="range"
      min={dial.low}
      max={dial.high}
      value={@setting}
      disabled={game.pins.has(dial)}
      aria-valuetext={units.setting(dial, @setting)}
      on.pointerdown={@landing = if event.touch or event.pen { event } else { none }}
      on.pointerup={accept()}
      on.touchend={end_touch()}
      on.touchcancel={end_touch()}
      on.input={turn(value)}
      on.change={game.end_gesture()}
    />
  </div>
}

// Moves a dial by one step, and goes on moving it while it's held down.
view Stepper(dial: Dial, step: Int, ...button) {
  var is_held = false
  var has_repeated = false

  task repeat {
    run while @is_held

    await sleep(350ms)
    @has_repeated = true
    loop {
      game.adjust(game.plan.nudged(dial, step))
      await sleep(50ms)
    }
  }

  // A button that's disabled may never hear that it was let go.
  task let_go_when_pinned {
    run while game.pins.has(dial)

    @is_held = false
  }

  // The click that ends a long press isn't another step, but one from the keyboard always is.
  fn click(event: PointerEvent) {
    if event.click_count == 0 or not @has_repeated { game.adjust(game.plan.nudged(dial, step)) }
    game.end_gesture()
  }

  fn let_go() {
    if @is_held { game.end_gesture() }
    @is_held = false
  }

  // A finger may rest here for long enough to repeat, and then scroll.
  fn cancel() {
    if @is_held and @has_repeated { game.cancel_gesture() }
    let_go()
  }

  <button
    ...
    class="plain"
    disabled={game.pins.has(dial)}
    on.pointerdown={
      @is_held = event.button == 0 and not game.pins.has(dial)
      @has_repeated = false
    }
    on.pointerup={let_go()}
    on.pointerleave={let_go()}
    on.pointercancel={cancel()}
    on.click={click(event)}
  >
    <Icon name={if step < 0 { icons.minus } else { icons.plus }}/>
  </button>
}

// Colors a slider's groove by what would happen if it alone were moved there.
view Prospects(dial: Dial) {
  <svg
    viewBox="{dial.low} 0 {dial.high - dial.low} 1"
    preserveAspectRatio="none"
    aria-hidden="true"
  >
    for i, stretch in survey(game.room, game.plan, dial) key i {
      <path
        class={stretch.prospect.name}
        d="M{stretch.from} 0 H{stretch.painted_to} V1 H{stretch.from} Z"
      />
    }
  </svg>
}
