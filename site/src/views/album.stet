// The best postmark from each round.
import widgets/dialog { Dialog }
import ../rules/rounds { Round }
import ../saved
import ./postmark_art { PostmarkArt }

pub view Album(on.close) {
  <Dialog class="airmail album" aria-label="Your postmarks" on.close={on.close()}>
    <header class="row">
      <h2>"Your postmarks"</h2>
      <button class="ghost end" on.click={on.close()}>"Close"</button>
    </header>
    <p>
      if saved.postmarks.size == Round.all.size {
        "Every parcel has arrived before it was sent. The postmaster thanked you yesterday."
      } else {
        "Close a loop and mail it to fill a space. Red ink is for loops that you close unassisted."
      }
    </p>
    <ul>
      for round in Round.all {
        <li>
          if saved.progress.postmark(round) is some(postmark) {
            <PostmarkArt postmark={postmark}/>
          } else {
            <span class="space">"{round.number()}. {round.title}"</span>
          }
        </li>
      }
    </ul>
  </Dialog>
}
