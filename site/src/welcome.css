.welcome {
  display: grid;
  grid-template-columns: repeat(auto-fit, minmax(min(22rem, 100%), 1fr));
  place-content: center;
  align-items: center;
  gap: 1.5rem;
  max-width: 60rem;
  min-height: 100dvh;
  margin-inline: auto;
  padding: 1rem;
}
.pitch { padding: clamp(1.25rem, 4vw, 2.5rem); border-radius: 1.25rem; background: var(--sign); color: var(--sign-text); font-size: 1.05rem }
h1 { display: flex; align-items: center; gap: 0.6rem; color: var(--sign-lit) }
circle { fill: var(--sign-lit) }
circle.late { fill: #ff8a70 }
line { stroke: currentColor; stroke-dasharray: 3 2 }
text { fill: currentColor; font-size: 8px }
