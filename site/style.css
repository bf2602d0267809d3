@import "stet/look";

@palette { color: #1d4e89; gray: warm }

:root {
  --font-serif: Charter, "Iowan Old Style", Georgia, "Liberation Serif", serif;
  --font-heading: var(--font-serif);
  --radius: 6px;
}

.brand { font-family: var(--font-serif); font-size: 1.4rem }
.account-link { display: flex; align-items: center; gap: .5rem; color: inherit; text-decoration: none }
h1 { font-size: 2rem; overflow-wrap: anywhere }

.sign-in { width: 100%; max-width: 24rem; margin-inline: auto }
.signed-out { visibility: hidden }
.sign-in-again { width: 26rem; border: 0; background: none; box-shadow: none }
.sign-in-again[open] { display: grid; gap: 1rem }
.sign-in-again > .row { order: -1 }
.sign-in-again::backdrop { background: var(--background) }
fieldset[name=code] { display: contents }

/* A main column, with a narrower one beside it where there's room. */
.with-aside { display: grid; gap: 2rem; align-items: start; grid-template-columns: minmax(0, 1fr) }

@media (min-width: 60rem) {
  .with-aside { grid-template-columns: minmax(0, 1fr) 22rem }
}

td ins, .credit-change ins { padding: .1rem .3rem; border-radius: 3px; background: light-dark(#fdeec8, #4d3a12); font-weight: 600; text-decoration: none }
.missing { color: var(--muted-foreground); font-style: italic }
tr:has(.summary-badge) { --row-background: light-dark(#e9eff7, #1d2a3a); font-weight: 600 }
.summary-badge { margin-inline-start: .35rem; box-shadow: inset 0 0 0 1px }
.headings { display: flex; flex-flow: row wrap; gap: .5rem }
.headings > :is(input, .input) { width: 10.5rem }
/* A scrollbar that appeared during a click would move the grid sideways. */
:root:has(.sheet-grid) { overflow-y: scroll }
.sheet-grid :is(td, th) { border-inline-end: 1px solid var(--border) }
.sheet-grid :is(td, th):last-child { padding-inline-end: .75rem }
.pairings .columns { --column-width: 14rem; --gap: .75rem; overflow-wrap: anywhere }
.pasted { height: 14rem; font-family: monospace; white-space: pre; field-sizing: fixed }

/* Stories */
.story { font: 1.15rem/1.65 var(--font-serif); overflow-wrap: anywhere; display: grid; gap: 1rem }
.story > * { margin: 0 }
.story.card { padding: clamp(1rem, 3vw, 2rem) }
.story h2 { font-size: 1.7rem; line-height: 1.3 }
.writing { font: 1.1rem/1.6 var(--font-serif) }
#headline { min-height: 0; font-weight: 700 }
#body { min-height: 14rem; max-height: 50vh }

/* Each outcome has a color, which its words in the story share with its card. */
.is-unchanged { --outcome: light-dark(#1f7044, #6fcf97) }
.is-harmless { --outcome: light-dark(#1d5fa8, #8ab8f0) }
.is-changed { --outcome: light-dark(#96560a, #f2b75c) }
.is-overturned { --outcome: light-dark(#b3261e, #ff958c) }
.is-unchecked { --outcome: light-dark(#7040a8, #c7a6f2) }

.tied {
  color: inherit;
  padding: 0;
  border-radius: 0;
  background: color-mix(in srgb, var(--outcome) 13%, transparent);
  border-bottom: 2px solid var(--outcome);
}

/* The number is in a circle, so that it isn't read as a digit or an exponent. */
.tied::before {
  content: attr(data-tie);
  margin-inline-end: .15rem;
  padding: 0 .25rem;
  border-radius: 1rem;
  background: var(--outcome);
  color: var(--card);
  font: 700 .7rem/1 var(--font-sans);
  vertical-align: .3rem;
}

.findings { display: grid; gap: .6rem; margin: 0; padding: 0; list-style: none }

.finding {
  display: grid;
  gap: .3rem;
  padding: .75rem .9rem;
  border: 1px solid var(--border);
  border-radius: var(--radius);
  background: var(--card);
  overflow-wrap: anywhere;
}

.finding q { font: 1.1rem/1.35 var(--font-serif) }
.outcome, .verdict { color: var(--outcome); font-weight: 600 }
.outcome { font-size: .8rem }

.tie-number {
  min-width: 1.25rem;
  border-radius: 1rem;
  background: var(--outcome);
  color: var(--card);
  font: 700 .75rem/1.25rem var(--font-sans);
  text-align: center;
}

.ranking { display: grid; gap: .35rem; margin: .2rem 0; padding: 0; font-size: .8rem }
.ranking li { display: grid; grid-template-columns: 1fr auto; gap: .1rem .5rem }
.ranking .bar { grid-column: 1 / -1; height: .35rem; border-radius: 1rem; background: var(--input) }
.ranking .claimed { font-weight: 700 }
.ranking .claimed .bar { background: var(--outcome, var(--primary)) }

.proposal { border-top: 3px solid var(--primary) }
.proposal .alert { max-width: none }
.routine { width: 46rem }
.routine ol { max-height: 60dvh; margin: 0; padding: 0; overflow-y: auto; list-style: none }
.routine ol > li { --gap: .5rem; padding-block: 1rem; border-top: 1px solid var(--border) }
.routine .reading p { margin: 0 }
.choices { --column-width: 9rem; --gap: .75rem }
.reading { display: grid; gap: .2rem; padding: .75rem 1rem; border-radius: var(--radius); background: var(--muted) }
.table-changes ul { margin: 0; padding-inline-start: 1.1rem; overflow-wrap: anywhere }
.reading strong { font: 700 1.6rem var(--font-serif) }

/* For readers */
.masthead { padding-block: 1rem 1.5rem; border-bottom: 4px double var(--foreground); text-align: center }
.masthead h1, .story h1 { font-size: clamp(1.9rem, 5vw, 2.6rem); line-height: 1.15 }
.masthead p { margin-inline: auto }
.teaser { gap: .5rem; padding-bottom: 1.5rem; border-bottom: 1px solid var(--border) }
.teaser h2 a { color: inherit; text-decoration: none }
.teaser h2 a:hover { color: var(--primary-text) }
.byline { font: .875rem/1.5 var(--font-sans); color: var(--muted-foreground) }
.credit-change { font: .875rem/1.6 var(--font-sans); overflow-wrap: anywhere }
.note { font: 1.1rem/1.55 var(--font-serif); white-space: pre-line; overflow-wrap: anywhere }
.diff { font: 1.1rem/1.6 var(--font-serif) }

.timeline { padding: 0; list-style: none }
.timeline > li { position: relative; display: grid; gap: .4rem; margin: 0 0 0 .3rem; padding: 0 0 1.5rem 1.25rem; border-left: 2px solid var(--border) }
.timeline > li:last-child { border-color: transparent }

.timeline > li::before {
  content: "";
  position: absolute;
  inset: .3rem auto auto calc(-.35rem - 1px);
  width: .7rem;
  height: .7rem;
  border-radius: 50%;
  background: var(--primary);
}

/* The desk */
.totals dt::first-letter { text-transform: uppercase }
.totals dd { font: 700 2.2rem/1.2 var(--font-serif); color: var(--muted-foreground) }
.totals dd.found { color: var(--outcome) }

@media (max-width: 40rem) {
  .totals { grid-template-columns: 1fr; gap: 0 }
  .totals > div { display: flex; flex-direction: row; justify-content: space-between; align-items: center; padding-block: .2rem }
  .totals dd { font-size: 1.2rem }
}

.story-cell { display: grid; padding-block: .35rem }
.story-cell a { font: 700 1.05rem/1.3 var(--font-serif) }
.tally { display: flex; flex-wrap: wrap; gap: .15rem .8rem; font-size: .8rem; color: var(--muted-foreground) }
.tally span::before { content: "● "; color: var(--outcome) }
.tally .flagged { color: var(--outcome); font-weight: 600 }
