// The sliders for the six numbers of a plan.
import icons { Icon }
import ../game
import ../rules/plan { Dial }
import ../rules/survey { survey }
import ./figure { Figure }
import ./units

pub view Dials() {
  <div class="dials">
    <fieldset class="younger">
      <legend>"You throw the parcel"</legend>
      <Slider dial={:aim}/>
      <Slider dial={:speed}/>
    </fieldset>
    <fieldset class="older">
      <legend>"Its older self comes out"</legend>
      <Slider dial={:exit_tick}/>
      <Slider dial={:exit_place}/>
      <Slider dial={:exit_angle}/>
      <Slider dial={:exit_speed}/>
    </fieldset>
    <p class="key">
      <span class="collides">"They collide"</span>
      <span class="goes_in">"It goes in the chute"</span>
    </p>
  </div>
}

view Slider(dial: Dial) {
  live name = units.dial_name(dial)
  live setting = game.plan.get(dial)
  live is_pinned = game.pins.has(dial)

  <div class="slider {dial.name}">
    <button
      class="plain pin"
      aria-label="Pin {@name}"
      aria-pressed={@is_pinned}
      on.click={game.toggle_pin(dial)}
    >
      <Icon name={icons.pin}/>
    </button>
    <label for="dial-{dial.name}">{@name}</label>
    <Figure dial={dial} class="setting"/>
    <Stepper dial={dial} step={-1} aria-label="{@name} down"/>
    <div class="groove">
      <Prospects dial={dial}/>
      <input
        type="range"
        id="dial-{dial.name}"
        min={dial.low}
        max={dial.high}
        value={@setting}
        disabled={@is_pinned}
        aria-valuetext={units.setting(dial, @setting)}
        on.input={game.adjust(game.plan.turned(dial, value))}
        on.change={game.end_gesture()}
      />
    </div>
    <Stepper dial={dial} step={1} aria-label="{@name} up"/>
  </div>
}

// Moves a dial by one step, and goes on moving it while it's held down.
view Stepper(dial: Dial, step: Int, ...button) {
  var is_held = false
  var has_repeated = false

  task repeat {
    run while @is_held

    await sleep(350ms)
    @has_repeated = true
    loop {
      game.adjust(game.plan.nudged(dial, step))
      await sleep(50ms)
    }
  }

  // A button that's disabled may never hear that it was let go.
  task let_go_when_pinned {
    run while game.pins.has(dial)

    @is_held = false
  }

  // The click that ends a long press isn't another step, but one from the keyboard always is.
  fn click(event: PointerEvent) {
    if event.click_count == 0 or not @has_repeated { game.adjust(game.plan.nudged(dial, step)) }
    game.end_gesture()
  }

  fn let_go() {
    if @is_held { game.end_gesture() }
    @is_held = false
  }

  <button
    ...
    class="plain"
    disabled={game.pins.has(dial)}
    on.pointerdown={
      @is_held = event.button == 0 and not game.pins.has(dial)
      @has_repeated = false
    }
    on.pointerup={let_go()}
    on.pointerleave={let_go()}
    on.pointercancel={let_go()}
    on.click={click(event)}
  >
    <Icon name={if step < 0 { icons.minus } else { icons.plus }}/>
  </button>
}

// Colors a slider's groove by what would happen if it alone were moved there.
view Prospects(dial: Dial) {
  <svg
    viewBox="{dial.low} 0 {dial.high - dial.low} 1"
    preserveAspectRatio="none"
    aria-hidden="true"
  >
    for i, stretch in survey(game.room, game.plan, dial) key i {
      <path
        class={stretch.prospect.name}
        d="M{stretch.from} 0 H{stretch.painted_to} V1 H{stretch.from} Z"
      />
    }
  </svg>
}
