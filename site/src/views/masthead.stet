// The title, and the tabs for the rounds.
import icons { Icon }
import widgets/tabs
import ../game
import ../rules/rounds { Round }
import ../saved

pub view Masthead(on.open_album) {
  <header>
    <h1>"Mailed to " <em>"Yesterday"</em></h1>
    <tabs.Tabs
      id="rounds"
      aria-label="Rounds"
      items={Round.all}
      selected={game.round}
      on.select={game.open(value)}
    >
      view label(round) {
        <span class="sr-only">"Round "</span>
        "{round.number()}"
        if saved.postmarks.any(postmark => postmark.round == round) {
          <span class="done"><Icon name={icons.check}/></span>
          <span class="sr-only">" (postmarked)"</span>
        }
      }
    </tabs.Tabs>
    <button class="ghost" on.click={on.open_album()}>
      <Icon name={icons.stamp}/>
      "Postmarks {saved.postmarks.size}/{Round.all.size}"
    </button>
  </header>
}
