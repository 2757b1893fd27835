.goal { display: flex; flex-wrap: wrap; align-content: center; align-items: start; gap: 1rem 2rem }
input[type=time] { height: auto; padding-block: 0.5rem; font-size: 1.4rem; font-weight: 650 }
.tolerance { display: grid; flex: 1 1 13rem; gap: 0.6rem }
.tolerance p { margin: 0; font-weight: 500 }
.tolerance input { width: 100% }
.days { display: grid; grid-template-columns: repeat(20, 1fr); gap: 3px }
.days span { aspect-ratio: 1; border-radius: 50%; background: var(--on-time) }
.days .late { background: var(--late) }
.saving { flex-basis: 100% }
