// The sliders for the six numbers of a plan.
import icons { Icon }
import ../game
import ../rules/plan { Dial }
import ../rules/survey { survey }
import ./units

pub view Dials() {
  <div class="dials">
    <fieldset class="younger">
      <legend>"You throw the parcel"</legend>
      <Slider dial={:aim}/>
      <Slider dial={:speed}/>
    </fieldset>
    <fieldset class="older">
      <legend>"Its older self comes out"</legend>
      <Slider dial={:exit_tick}/>
      <Slider dial={:exit_place}/>
      <Slider dial={:exit_angle}/>
      <Slider dial={:exit_speed}/>
    </fieldset>
    <p class="key">
      <span class="collides">"They collide"</span>
      <span class="goes_in">"It goes in the chute"</span>
    </p>
  </div>
}

view Slider(dial: Dial) {
  live name = units.dial_name(dial)
  live setting = game.plan.get(dial)

  <div class="slider {dial.name}">
    <label for="dial-{dial.name}">{@name}</label>
    <button class="plain" aria-label="{@name} down" on.click={game.nudge(dial, -1)}>
      <Icon name={icons.minus}/>
    </button>
    <div class="groove">
      <Prospects dial={dial}/>
      <input
        type="range"
        id="dial-{dial.name}"
        min={dial.low}
        max={dial.high}
        value={@setting}
        aria-valuetext={units.setting(dial, @setting)}
        on.input={game.turn(dial, value)}
      />
    </div>
    <button class="plain" aria-label="{@name} up" on.click={game.nudge(dial, 1)}>
      <Icon name={icons.plus}/>
    </button>
    <span class="setting">{units.setting(dial, @setting)}</span>
  </div>
}

// Colors a slider's groove by what would happen if it alone were moved there.
view Prospects(dial: Dial) {
  <svg
    viewBox="{dial.low} 0 {dial.high - dial.low} 1"
    preserveAspectRatio="none"
    aria-hidden="true"
  >
    for i, stretch in survey(game.room, game.plan, dial) key i {
      <path class={stretch.prospect.name} d="M{stretch.from} 0 H{stretch.to} V1 H{stretch.from} Z"/>
    }
  </svg>
}
