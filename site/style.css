@import "stet/look";

@palette { color: #1f56b5 }

:root {
  --font-size: 0.9375rem;
  --radius: 0.7rem;

  /* An answer is shown in amber on navy, like the sign on the front of a bus. */
  --sign: light-dark(#101d38, #182748);
  --sign-text: #dbe4f7;
  --sign-lit: #ffc53d;

  /* Most people who confuse red with green can tell these two apart. */
  --on-time: light-dark(#2568d4, #6aa5ff);
  --late: light-dark(#c9420c, #ff8a5c);
}

.tiles { display: grid; grid-template-columns: repeat(auto-fit, minmax(min(20rem, 100%), 1fr)); gap: 1rem }

.sign {
  display: flex;
  flex-direction: column;
  justify-content: center;
  gap: 0.4rem;
  padding: 1.25rem 1.5rem;
  border-radius: calc(var(--radius) * 1.4);
  background: var(--sign);
  color: var(--sign-text);
}
.sign p { margin: 0 }

/* A bus line's name, as it's shown at a stop. */
.line {
  display: inline-block;
  min-width: 2.1em;
  padding: 0 0.45em;
  border-radius: 0.35em;
  background: var(--sign-lit);
  color: #101d38;
  font-size: 0.85em;
  font-weight: 700;
  text-align: center;
  white-space: nowrap;
}

.flow > hgroup { margin-top: 2rem }
.account-name { max-width: 10rem; overflow: hidden; text-overflow: ellipsis; white-space: nowrap }
.reason { overflow-wrap: anywhere }
.short-form { max-width: 30rem }

.sign-in { width: 100%; max-width: 24rem; margin-inline: auto }
.signed-out { visibility: hidden }
.sign-in-again { width: 26rem; border: 0; background: none; box-shadow: none }
.sign-in-again[open] { display: grid; gap: 1rem }
.sign-in-again > .row { order: -1 }
.sign-in-again::backdrop { background: var(--background) }
fieldset[name=code] { display: contents }
