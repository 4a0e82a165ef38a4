<svg xmlns="http://www.w3.org/2000/svg" viewBox="-32 -32 64 64">
  <circle r="27" fill="#c4935a" stroke="#c2302a" stroke-width="8"/>
  <path d="M-23 0H23M0 -23V23" stroke="#fff8e6" stroke-width="5" transform="rotate(-14)"/>
</svg>
