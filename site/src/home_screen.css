.tiles { grid-template-columns: repeat(auto-fill, minmax(min(24rem, 100%), 1fr)) }
.usual { display: grid; gap: 0.9rem }
.usual > * { margin: 0 }
.usual h2 a { color: inherit; text-decoration: none }
.sign-and-spread { display: grid; grid-template-columns: repeat(auto-fit, minmax(min(20rem, 100%), 1fr)); gap: 1rem 2rem }

.commute { display: grid; gap: 1rem; color: inherit; text-decoration: none }
.commute:hover { border-color: var(--primary) }

/* The two stops are joined by a line, as on a route map. */
.stops { position: relative; display: grid; gap: 0.7rem; padding-left: 1.7rem; font-size: 1.1rem }
.stops strong { position: relative }
.stops strong::before, .stops strong:first-child::after { content: ""; position: absolute; box-sizing: border-box }
.stops strong::before { top: calc(0.5lh - 7px); left: -1.7rem; width: 14px; height: 14px; border: 3px solid var(--on-time); border-radius: 50% }
.stops strong:last-child::before { background: var(--on-time) }
.stops strong:first-child::after { top: calc(0.5lh + 6px); left: calc(5.5px - 1.7rem); width: 3px; height: 100%; background: var(--on-time) }
