@import "stet/look";

@palette { color: #1d4e89; gray: warm }

:root {
  --font-serif: Charter, "Iowan Old Style", Georgia, "Liberation Serif", serif;
  --font-heading: var(--font-serif);
  --radius: 6px;
}

.brand { font-family: var(--font-serif); font-size: 1.4rem }
.account-link { display: flex; align-items: center; gap: .5rem; color: inherit; text-decoration: none }
h1 { font-size: 2rem; overflow-wrap: anywhere }

.sign-in { width: 100%; max-width: 24rem; margin-inline: auto }
.signed-out { visibility: hidden }
.sign-in-again { width: 26rem; border: 0; background: none; box-shadow: none }
.sign-in-again[open] { display: grid; gap: 1rem }
.sign-in-again > .row { order: -1 }
.sign-in-again::backdrop { background: var(--background) }
fieldset[name=code] { display: contents }

/* A main column, with a narrower one beside it where there's room. */
.with-aside { display: grid; gap: 2rem; align-items: start; grid-template-columns: minmax(0, 1fr) }

@media (min-width: 60rem) {
  .with-aside { grid-template-columns: minmax(0, 1fr) 22rem }
}

.missing { color: var(--muted-foreground); font-style: italic }
.headings { display: flex; flex-flow: row wrap; gap: .5rem }
.headings > :is(input, .input) { width: 10.5rem }
.pasted { height: 14rem; font-family: monospace; white-space: pre; field-sizing: fixed }
