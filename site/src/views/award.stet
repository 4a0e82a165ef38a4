// The envelope that comes back when a loop closes.
import widgets/dialog { Dialog }
import ../commands
import ../game
import ../rules/postmark { Postmark, first_class_percent }
import ./postmark_art { PostmarkArt }
import ./units

pub view Award(earned: Postmark) {
  fn move_on() {
    game.resume_planning()
    Window.scroll("html", 0, 0)
    if earned.round.next() is some(round) { game.open(round) } else { commands.show(:album) }
  }

  <Dialog class="airmail" aria-label="Loop closed" on.close={game.resume_planning()}>
    <h2>"The parcel sent itself."</h2>
    <div class="stamped"><PostmarkArt postmark={earned}/></div>
    <p class="receipt">
      "It went in at {units.seconds(earned.posted_tick)} and came out at "
      "{units.seconds(earned.delivered_tick)}, with a mismatch of {earned.percent}%."
      if not earned.is_first_class() { " First class takes {first_class_percent}% or less." }
    </p>
    <footer class="row">
      <button class="ghost end" on.click={game.resume_planning()}>"Keep tuning"</button>
      <button class="primary" autofocus on.click={move_on()}>
        if earned.round.next() is none { "See your postmarks" } else { "Next round" }
      </button>
    </footer>
  </Dialog>
}
