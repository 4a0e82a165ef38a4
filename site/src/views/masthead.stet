// The title, and the tabs for the rounds.
import icons { Icon }
import widgets/tabs
import ../commands
import ../game
import ../rules/rounds { Round }
import ../saved

pub view Masthead() {
  <header>
    <h1>"Mailed to " <em>"Yesterday"</em></h1>
    <p>"The chute delivers two seconds into the past."</p>
    <tabs.Tabs
      id="rounds"
      aria-label="Rounds"
      items={Round.all}
      selected={game.round}
      on.select={game.open(value)}
    >
      view label(round) {
        <span class="sr-only">"Round "</span>
        "{round.number()}"
        if saved.postmarks.any(postmark => postmark.round == round) {
          <span class="done"><Icon name={icons.check}/></span>
          <span class="sr-only">" (postmarked)"</span>
        }
      }
    </tabs.Tabs>
    <button class="ghost" on.click={commands.show(:album)}>
      <Icon name={icons.stamp}/>
      "Postmarks {saved.postmarks.size}/{Round.all.size}"
    </button>
    <button
      class="ghost icon"
      aria-label="How to play"
      data-tip="How to play"
      on.click={commands.show(:help)}
    >
      <Icon name={icons.circle_question_mark}/>
    </button>
  </header>
}
