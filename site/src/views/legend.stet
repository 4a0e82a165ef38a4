// Says what the marks on the floor mean.
import ../charting

pub view Legend() {
  <ul class="legend">
    <li>
      <svg viewBox="0 0 30 18" aria-hidden="true"><path class="stripe" d="M0 9H30"/></svg>
      "The way it has to go in"
    </li>
    <li>
      <svg viewBox="0 0 30 18" aria-hidden="true"><circle class="ring" cx="15" cy="9" r="6"/></svg>
      "Where it should be when it’s hit"
    </li>
    <li>
      <svg viewBox="0 0 30 18" aria-hidden="true">
        <path class="arrow" d="M5 9H25m-5 -4l5 4l-5 4"/>
      </svg>
      "How it really comes out"
    </li>
    <li>
      <svg viewBox="0 0 30 18" aria-hidden="true"><path class="advice" d="M4 14H16L25 4"/></svg>
      "The clerk’s path"
    </li>
    if charting.is_open {
      <li>
        <svg viewBox="0 0 30 18" aria-hidden="true">
          <path class="dashes younger" d="M3 6H27"/>
          <path class="dashes older" d="M3 12H27"/>
        </svg>
        "A chart cell’s paths"
      </li>
    }
  </ul>
}
