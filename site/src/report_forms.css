.outcomes { display: grid; grid-template-columns: 1fr 1fr; gap: 0 0.6rem }
.outcomes label { margin: 0; padding: 0.7rem 0.8rem; border: 1px solid var(--border); border-radius: var(--radius); cursor: pointer }
.outcomes label:has(:checked) { border-color: var(--primary); background: color-mix(in srgb, var(--primary) 8%, transparent) }
.arrival-time { display: grid; gap: 0.4rem }
.arrival-time button { justify-self: start }
.set-aside { margin: 0; overflow-wrap: anywhere }
