@import "stet/look";

/* A field guide's colors: moss green on warm paper, with serif headings and names. */
@palette { color: #2f6b3c; gray: warm }

:root {
  --font-heading: "Iowan Old Style", "Palatino Linotype", Palatino, Charter, Georgia, serif;
  --radius: 0.5rem;
}

.stack > header { margin-bottom: 0 }
.flow > .stats { margin-bottom: 1.75rem }
.buttons { display: inline-flex; gap: 0.25rem }
.buttons > button { margin: 0 }
.short { max-width: 28rem }
.below { display: block; color: var(--muted-foreground); font-weight: normal }

/* Signing in */
.doorway { display: grid; grid-template-columns: 1fr 1fr; min-height: 100dvh }
.doorway > aside {
  display: grid; align-content: center; gap: 1rem; padding: clamp(1.5rem, 6vw, 6rem);
  background: linear-gradient(160deg, #2f6b3c, #14301d); color: #eef5e9; font-size: 1.15rem;
}
.doorway > aside svg { width: 3.5rem; height: 3.5rem; color: #b9e08f }
.doorway > aside p { margin: 0 }
.doorway-title { font: 600 clamp(1.75rem, 4vw, 3rem) / 1.1 var(--font-heading) }
.doorway > main { place-self: center; width: 100%; max-width: 27rem; padding: 1.5rem }
@media (max-width: 48rem) { .doorway { grid-template: auto 1fr / 1fr } }

.sign-in { width: 100%; max-width: 24rem; margin-inline: auto }
.signed-out { visibility: hidden }
.sign-in-again { width: 26rem; border: 0; background: none; box-shadow: none }
.sign-in-again[open] { display: grid; gap: 1rem }
.sign-in-again > .row { order: -1 }
.sign-in-again::backdrop { background: var(--background) }
fieldset[name=code] { display: contents }

/* The frame */
.brand { font-family: var(--font-heading) }
.me > a { display: flex; align-items: center; gap: 0.5rem; color: inherit; text-decoration: none }
.me { flex-wrap: nowrap; min-width: 0; max-width: 13.5rem; --gap: 0.25rem }
.me > a, .me .wide-only { flex: 1; min-width: 0 }
.me :is(b, small) { display: block; overflow: hidden; text-overflow: ellipsis; white-space: nowrap }
.me small { color: var(--muted-foreground) }

/* On a phone, the tabs share what room their labels leave, so the long labels are apart too. */
@media (max-width: 40rem) { .shell > header > nav > a { flex: 1 1 auto } }

/* Species and what they earn */
.latin { font-family: var(--font-heading); font-size: 1.1em }
.clamped { display: -webkit-box; -webkit-box-orient: vertical; -webkit-line-clamp: 2; overflow: hidden }
.below.warning { color: var(--warning) }
.namesake { min-width: 12rem; max-width: 18rem; white-space: normal }
.earning {
  display: inline-block; padding: 0.1rem 0.6rem; border: 1px solid transparent; border-radius: 1rem;
  background: var(--muted); font-size: 0.85em; white-space: nowrap;
}
.earning.new_order { background: var(--primary); color: var(--primary-foreground) }
.earning.new_family { background: color-mix(in oklab, var(--primary) 35%, var(--background)) }
.earning.new_genus { background: color-mix(in oklab, var(--primary) 15%, var(--background)) }
.earning.repeat { color: var(--muted-foreground) }
.earning.forecast { border: 1px dashed var(--muted-foreground); background: none; color: inherit }

/* Lists */
.hand-in {
  padding: 0.75rem 1rem; border-radius: var(--radius);
  background: color-mix(in oklab, var(--primary) 10%, var(--background));
}
.reason { max-width: 18rem }
dialog .alert { margin: 0 }
.pasted { min-height: 10rem; max-height: 50dvh }

/* On a phone, all that's above a lab's list is compact, and so is each line. */
@media (max-width: 40rem) {
  .flow:has(> .list-header) { padding-top: 0.75rem }
  .flow:has(> .list-header) > * { margin-block: 0 0.5rem }
  .list-header { gap: 0.25rem 0.5rem }
  .list-header h1 { font-size: 1.25rem }
  .list-header hgroup { flex-basis: 100% }
  .tally { display: grid; grid-template-columns: 1fr 1fr; gap: 0.25rem 0.5rem }
  .tally > div { display: flex; flex-flow: row wrap; align-items: baseline; gap: 0 0.4rem; padding: 0; border: 0 }
  .tally dd { margin: 0; font-size: 1rem; line-height: 1.2 }
  .tally .muted { flex-basis: 100%; font-size: 0.75rem }
  .hand-in { padding: 0.5rem; --gap: 0.25rem }
  .hand-in p { flex: 1; margin: 0; font-size: 0.75rem; line-height: 1.2 }
  .hand-in button { padding-inline: 0.5rem }
  .list-header ~ .table-layout { gap: 0 }
  .list-header ~ .table-layout .table-toolbar { flex-wrap: nowrap }
  .list-header ~ .table-layout .table-toolbar > input { flex: 1 1 0; min-width: 0 }
  .list-header ~ .table-layout .table-toolbar > button { flex: none }
  .lines tbody tr { position: relative; display: flex; flex-wrap: wrap; align-items: baseline; gap: 0 0.6rem; padding-block: 0.4rem }
  .lines td { display: block; flex: 0 1 auto; min-width: 0; margin: 0; padding: 0; font-size: 0.8rem }
  .lines td:empty, .lines td::before { display: none }
  .lines td:has(.status, .earning) { order: -1 }
  .lines td:first-child { order: -2; flex-basis: 100%; padding-inline-end: 5rem; font-size: inherit }
  .lines td:has(.buttons) { position: absolute; inset: 0.4rem 0 auto auto }
}

/* A review card's columns don't go by what's in them, so that all the cards line up. */
.batch table { table-layout: fixed; width: 100% }
.batch th:nth-child(2) { width: 21% }
.batch th:nth-child(3) { width: 7rem }
.batch th:nth-child(4) { width: 9rem }
.batch th:nth-child(5) { width: 8.5rem !important }
.batch td { white-space: normal; overflow-wrap: anywhere }
.batch .namesake { min-width: 0 }
.go-ahead { min-width: 6.25rem }
@media (min-width: 78rem) {
  .batch th:nth-child(3) { width: 11rem }
  .batch th:nth-child(5) { width: 15rem !important }
}

/* Ten lines that use a synonym have to leave room for their dialog's buttons. */
.uses :is(h3, ul, p) { margin-block: 0 0.4rem }
.uses .list > li { align-items: center; min-height: 0; padding-block: 0.25rem }
.uses li > div { display: flex; flex-flow: row wrap; align-items: baseline; gap: 0 0.6rem; min-width: 0; overflow-wrap: anywhere }

/* Each lab has a color, which marks its name and the branches that it opened. */
.color-1 { --lab: light-dark(#c2571a, #f0904f) }
.color-2 { --lab: light-dark(#1f6fc5, #6aaef5) }
.color-3 { --lab: light-dark(#3c8a3f, #79c97c) }
.color-4 { --lab: light-dark(#9340a8, #d08be0) }
.color-5 { --lab: light-dark(#0e8f94, #4ecfd4) }
.color-6 { --lab: light-dark(#c23060, #f57fa4) }
.color-7 { --lab: light-dark(#9a7b0a, #e0c04a) }
.color-8 { --lab: light-dark(#4b4fa8, #a3a6f0) }
.lab::before {
  content: ""; display: inline-block; width: 0.6em; height: 0.6em; margin-inline-end: 0.5em;
  border-radius: 50%; background: var(--lab);
}
nav .badge { margin-inline-start: auto }
dialog.confirm p { max-height: 40dvh; overflow: auto }

/* History */
.stories { max-width: 44rem; margin-inline: 0; padding: 0; list-style: none }
.stories > li { position: relative; margin: 0; padding: 0 0 1.5rem 1.5rem; border-inline-start: 2px solid var(--border) }
.stories > li::before {
  content: ""; position: absolute; inset: 0.4rem auto auto -6px; width: 10px; height: 10px;
  border-radius: 50%; background: var(--primary);
}
.stories h2 { font: 600 1rem var(--font-sans) }
.effect { padding: 0; border: 0 }
.effect summary { padding-block: 0.3rem; font-weight: normal }
.effect .latin { display: inline-block; min-width: 11rem }
.effect ul { display: grid; gap: 0.35rem; margin: 0.25rem 0 0.5rem; padding-inline-start: 1.1rem; list-style: none }

/* The first screen */
.overview { display: grid; grid-template-columns: 1fr 1fr; gap: 2rem; align-items: start }
.overview { margin-top: 2rem }
.overview > * { min-width: 0; margin: 0 }
.overview figcaption { text-align: center }
@media (max-width: 75rem) { .overview { grid-template-columns: 1fr } }
.contender { display: grid; grid-template-columns: 1.25rem 1fr; gap: 0.25rem; padding-block: 0.4rem }
.contender a { color: inherit; text-decoration: none }
.contender a:hover { text-decoration: underline }
.contender :is(.bar, small) { grid-column: 2 }
.contender .bar { min-width: 6px; height: 6px; border-radius: 3px; background: var(--lab) }
.total { font: 600 1.5rem var(--font-heading) }
.out-of { color: var(--muted-foreground); font: 1rem var(--font-sans) }
.rules { --gap: 0.5rem }

.fan { width: 100%; --width: 2px; --tip: 3.5px }
.fan .order { --width: 5px; --tip: 6px }
.fan .family { --width: 3px; --tip: 4px }
.fan path { fill: none; stroke: var(--lab); stroke-width: var(--width); stroke-linecap: round }
.fan circle { fill: var(--lab); r: var(--tip) }
.fan .root { fill: var(--foreground); r: 9px }
.fan .band { stroke-width: 6px; stroke-linecap: butt }
.fan text { fill: var(--foreground); font: 600 18px var(--font-heading); dominant-baseline: central }
.fan a { text-decoration: none }
.fan .bare { --lab: var(--input); --width: 1.5px; --tip: 2.5px }
.fan .bare path { stroke-dasharray: 0.1 5 }
.fan .bare .band { stroke: var(--border); stroke-dasharray: none }
.fan .bare circle { fill: var(--background); stroke: var(--lab) }
.fan .bare text { fill: var(--muted-foreground); font-weight: normal }

/* Browsing the tree */
.browser { display: grid; grid-template-columns: 20rem 1fr; gap: 2rem; align-items: start }
.browser > * { min-width: 0 }
.outline { max-height: calc(100dvh - 14rem); margin: 0 }
@media (max-width: 62rem) {
  .browser { grid-template-columns: 1fr }
  .outline { max-height: 16rem }
}
.dot { display: inline-block; flex: none; width: 0.65em; height: 0.65em; border-radius: 50%; background: var(--lab) }
.dot.hollow { border: 1.5px solid var(--input); background: none }
.more-match { display: block; padding: 0.25rem 0.5rem; color: var(--muted-foreground) }
.tools { --gap: 0.5rem }
.detail > header h2 { font: 600 1.9rem var(--font-heading) }
.detail > header h2.genus { font-style: italic }
.detail > :is(p, h3, ul, ol) { margin: 0 }
.earliest small { white-space: normal }
.detail > h3 { margin-top: 0.75rem }
.outline .dot { margin-inline-end: 0.25rem }
.twigs { display: flex; flex-wrap: wrap; gap: 0.5rem; margin: 0; padding: 0; list-style: none }
.twigs li { margin: 0 }
.twigs a {
  display: flex; align-items: center; gap: 0.45rem; padding: 0.25rem 0.75rem;
  border: 1px solid var(--border); border-radius: 1rem; color: inherit; text-decoration: none;
}
.twigs a:hover { background: var(--secondary) }
.twigs .bare { border: 1px dashed var(--input); color: var(--muted-foreground) }
