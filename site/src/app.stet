// A puzzle in which a parcel is knocked into a time chute by its own older self.
import widgets/tabs
import widgets/toasts
import widgets/tooltips
import ./charting
import ./commands
import ./game
import ./rules/desk { Desk }
import ./rules/progress { Progress }
import ./saved
import ./views/album { Album }
import ./views/award { Award }
import ./views/clerk { ClerksNote }
import ./views/dials { Dials }
import ./views/gauges { Gauges }
import ./views/help { Help }
import ./views/legend { Legend }
import ./views/masthead { Masthead }
import ./views/sorting_chart { SortingChart }
import ./views/stage { Stage }
import ./views/timeline { Timeline }
import ./views/toolbar { Toolbar }
import ./views/verdict { Verdict }

// What's saved changes only in these three ways.
claim never uses Storage.set except [saved.keep_draft, saved.keep_postmark, saved.recover]

// Only Undo and Redo can give a desk a plan along with pins and a mark of their own. The one other
// way back is `game.cancel_gesture`, which puts back the whole desk from before a gesture.
claim never uses Desk.restore except [game.step_back, game.step_forward]

// A new desk has a saved plan and its mark, so making one is no way to shed the mark.
claim never uses Desk.new except [Progress.desk]

view Page() {
  <main class="light" class.charted={charting.is_open} on.keydown={commands.press(event)}>
    <Masthead/>
    <tabs.Panel id="rounds" class="office">
      <SortingRoom/>
      if charting.is_open { <SortingChart/> }
      <Docket/>
    </tabs.Panel>
    <Dialogs/>
    <toasts.ToastList/>
    <tooltips.Tooltips/>
  </main>
}

view SortingRoom() {
  <section class="room">
    <hgroup>
      <h2>{game.round.title}</h2>
      <p>{game.round.puzzle.hint}</p>
    </hgroup>
    <div class="scene">
      <Stage/>
      <Verdict/>
    </div>
    <Timeline/>
    <Legend/>
  </section>
}

view Docket() {
  <aside class="airmail docket" aria-label="Your plan">
    <Dials/>
    <Gauges/>
    <div>
      <Toolbar/>
      <ClerksNote/>
    </div>
  </aside>
}

// A postmark that's earned while another dialog is open waits for that one to close.
view Dialogs() {
  match commands.sheet {
    some(:help) => <Help on.close={commands.show(none)}/>
    some(:album) => <Album on.close={commands.show(none)}/>
    none => if game.earned is some(earned) { <Award earned={earned}/> }
  }
}
