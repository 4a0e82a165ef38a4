// The clerk's reply to the assist button.
import ../game
import ../rules/assist { Offer }
import ../rules/pins { no_pins }
import ../rules/plan { Dial }
import ./units
import ./wording

pub view ClerksNote() {
  <div class="reply" role="status">
    match game.advice {
      :not_asked => {}
      :offered(offer) => <Suggestion offer={offer}/>
      :nothing_better if game.pins != no_pins => {
        <p class="note">"The clerk found nothing better with those dials pinned."</p>
      }
      :nothing_better => <p class="note">"None of the clerk’s trial runs did better than this."</p>
    }
  </div>
}

view Suggestion(offer: Offer) {
  // The note goes away with its buttons, so the focus returns to the one that asked for it.
  fn answer(is_taken: Bool) {
    if is_taken { game.take_advice() } else { game.decline_advice() }
    Window.focus("assist")
  }

  // An offer that turns every dial can run past the bottom of the window.
  task come_into_view { Window.scroll_into_view("offer") }

  <div id="offer" class="note offer">
    <p class="promise">
      if offer.outcome is :delivered(_, _) and game.trial.outcome is not :delivered(_, _) {
        "In a trial run, this got the parcel into the chute, with a mismatch of "
      } else {
        "In a trial run, this cut the mismatch from "
        <strong>{wording.mismatch(game.trial.outcome)}</strong>
        " to "
      }
      <strong>{wording.mismatch(offer.outcome)}</strong>
      if offer.outcome is :delivered(_, _) and game.trial.outcome is :late(_) {
        " instead of "
        <strong>{wording.mismatch(game.trial.outcome)}</strong>
      }
      "."
    </p>
    <ul>
      for dial in Dial.all if offer.plan.get(dial) != game.plan.get(dial) {
        <li>
          "{units.dial_name(dial)} {units.setting(dial, game.plan.get(dial))} → "
          {units.setting(dial, offer.plan.get(dial))}
        </li>
      }
    </ul>
    <div class="answers">
      <button class="small primary" autofocus on.click={answer(true)}>"Apply"</button>
      <button class="small ghost" on.click={answer(false)}>"No thanks"</button>
    </div>
  </div>
}
