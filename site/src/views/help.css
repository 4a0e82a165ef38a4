.help { --dialog-width: 38rem; }
p, ol { margin: 0.6rem 0 1rem; }
ol li + li { margin-top: 0.3rem; }
h3 { margin: 0; font: 700 1.15rem var(--font-heading); }
strong { color: var(--tint, var(--agreed)); }
