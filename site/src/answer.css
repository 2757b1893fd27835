.lead-in { font-size: 0.8rem; font-weight: 600; letter-spacing: 0.12em; text-transform: uppercase }
.headline {
  display: flex;
  flex-wrap: wrap;
  align-items: center;
  gap: 0.2em 0.3em;
  color: var(--sign-lit);
  font-size: clamp(2.4rem, 5vw, 3.4rem);
  font-weight: 750;
  line-height: 1.05;
}
.headline .line { font-size: 0.45em; line-height: 1.5 }
.headline.no-bus { font-size: 1.8rem }
p.caution, p.fallback { margin-top: 0.4rem; padding-top: 0.7rem; border-top: 1px solid color-mix(in srgb, var(--sign-text) 25%, transparent) }
p.caution { display: flex; gap: 0.5rem }
.caution :global(svg) { flex: none; margin-top: 0.2em; color: var(--sign-lit) }
.fallback { color: color-mix(in srgb, var(--sign-text) 85%, var(--sign)) }
.fallback strong { font-weight: 600 }
button { align-self: start; margin-top: 0.4rem; background: var(--sign-text); color: var(--sign) }
