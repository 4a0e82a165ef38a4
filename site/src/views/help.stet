import widgets/dialog { Dialog }
import widgets/shortcuts
import ../commands
import ../rules/chute

pub view Help(on.close) {
  <Dialog class="airmail help" aria-label="How to play" on.close={on.close()}>
    <header class="row">
      <h2>"How to play"</h2>
      <button class="ghost end" on.click={on.close()}>"Close"</button>
    </header>
    <p>
      "When the red parcel slides into the chute, it comes out blue two seconds earlier, which is "
      "{chute.delay_ticks} ticks of the office clock. No throw can reach the chute. But a parcel "
      "that’s going to go in has already come out, and can give itself a knock."
    </p>
    <p>
      "The chute takes a parcel only once. If the blue one slides in, it’s already been mailed and "
      "doesn’t come out again, but your loop still stands."
    </p>
    <ol>
      <li>
        <strong class="younger">"Aim the throw."</strong> " Drag the red arrow, or use the sliders."
      </li>
      <li>
        <strong class="older">"Propose the exit."</strong>
        " Say when, where and how the older self comes out."
      </li>
      <li>
        <strong>"Make it come true."</strong>
        " The parcel has to go in just as you said that it came out, two seconds later. When all three gauges are green, mail it."
      </li>
    </ol>
    <h3>"If you’re stuck"</h3>
    <p>
      "Start with the blue parcel, and steer it across the pale lane. Throw to meet it there, and "
      "then work the collision into the green ring. For a finer touch, hold Shift as you drag, or "
      "hold down − or +."
    </p>
    <p>
      <b>"The sorting chart"</b>
      " tries two dials together, with your plan in the middle. Point at a cell, or use the arrow "
      "keys, to preview it. Click, tap or press Enter to pick it. Look for a dot, a star or the "
      "darkest green, and then go from Wide to Near and Fine. The Chart button puts it away, and "
      "brings it back."
    </p>
    <p>
      <b>"Pin a dial"</b>
      " that you’ve got right, and nothing moves it, not even the clerk. Start over removes the pins."
    </p>
    <p>
      <b>"Type over a figure"</b>
      " to set it exactly. Enter takes it, and Escape cancels. The chart, pins and typing are your "
      "own work, and never count as assistance."
    </p>
    <shortcuts.Sheet commands={commands.all}/>
  </Dialog>
}
