// A dial's figure, which can be typed over.
import browser
import widgets/toasts
import ../game
import ../rules/plan { Dial }
import ../rules/typed { read_setting }
import ./units

pub view Figure(dial: Dial, ...input) {
  var typed: Text? = none

  live name = units.dial_name(dial)
  live setting = game.plan.get(dial)
  live is_pinned = game.pins.has(dial)

  task drop_stale_text {
    restart on game.round, @setting, @is_pinned

    @typed = none
  }

  fn take_text() {
    text = @typed.take() else return

    // A postmark's dialog takes the focus, perhaps from a number that's only half typed.
    if game.earned is not none { return }
    if read_setting(dial, text) is some(value) {
      return game.adjust_once(game.plan.turned(dial, value))
    }

    (low, high) = (units.setting(dial, dial.low), units.setting(dial, dial.high))
    toasts.show("{@name} takes a number from {low} to {high}.")
  }

  <input
    ...
    aria-label="{@name} setting"
    autocomplete="off"
    spellcheck="false"
    enterkeyhint="done"
    disabled={@is_pinned}
    value={@typed else units.setting(dial, @setting)}
    on.focus={browser.event_of(event.handle)?.target?.as<HTMLInputElement>()?.select()}
    on.input={@typed = value}
    on.blur={take_text()}
    on.keydown.enter={take_text()}
    on.keydown.escape={@typed = none}
  />
}
