// A puzzle in which a parcel is knocked into a time chute by its own older self.
import widgets/tabs
import widgets/tooltips
import ./game
import ./views/album { Album }
import ./views/award { Award }
import ./views/clerk { ClerksNote }
import ./views/dials { Dials }
import ./views/gauges { Gauges }
import ./views/masthead { Masthead }
import ./views/stage { Stage }
import ./views/timeline { Timeline }
import ./views/toolbar { Toolbar }
import ./views/verdict { Verdict }

view Page() {
  var is_album_open = false

  <main class="light">
    <Masthead on.open_album={@is_album_open = true}/>
    <tabs.Panel id="rounds" class="office">
      <section class="room">
        <hgroup>
          <h2>{game.round.title}</h2>
          <p>{game.round.puzzle.hint}</p>
        </hgroup>
        <div class="scene">
          <Stage/>
          <Verdict/>
        </div>
        <Timeline/>
      </section>
      <aside class="airmail docket" aria-label="Your plan">
        <Dials/>
        <Gauges/>
        <div>
          <Toolbar/>
          <ClerksNote/>
        </div>
      </aside>
    </tabs.Panel>
    if game.earned is some(earned) {
      <Award earned={earned} on.open_album={@is_album_open = true}/>
    }
    if @is_album_open { <Album on.close={@is_album_open = false}/> }
    <tooltips.Tooltips/>
  </main>
}
