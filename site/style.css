@import "stet/look";

/* The build works out the page's colors from this one. */
@palette { color: #5b4bd6 }

:root {
  /* Shouting has this color wherever it appears, and nothing else does. */
  --shouting: light-dark(#a85400, #ffb961);
  --font-script: Charter, "Bitstream Charter", Georgia, serif;
}

/* The frame and signing in */
.shell > header, .shell > header nav { background: #1b1733 }
.shell > header nav a:is([aria-current], :hover) { background: #ffffff1a }
.me { display: flex; align-items: center; gap: 0.5rem; color: inherit; text-decoration: none }
.sign-in { width: 100%; max-width: 24rem; margin: 8vh auto 0 }
.sign-in h1 { display: flex; align-items: center; gap: 0.5rem }
.sign-in h1 svg { color: var(--primary-text) }
.signed-out { visibility: hidden }
.sign-in-again { width: 26rem; border: 0; background: none; box-shadow: none }
.sign-in-again[open] { display: grid; gap: 1rem }
.sign-in-again > .row { order: -1 }
.sign-in-again::backdrop { background: var(--background) }
a.card { color: inherit; text-decoration: none }
a.card:hover { border-color: var(--primary) }
.alert { max-width: none }
@media print { .screen-only, .shell > header { display: none } }

/* Forms */
.field { display: grid; gap: 0.25rem; align-content: start }
.field > small { margin: 0 }
.fields { display: grid; grid-template-columns: repeat(auto-fit, minmax(9rem, 1fr)); gap: 1rem }
.beside-field { align-self: center }
.short-form { max-width: 28rem }
footer > .aside { margin-inline-end: auto }
dialog.roomy { width: 42rem }
dialog p { overflow-wrap: anywhere }
textarea.cells { width: 100%; min-height: 10rem; field-sizing: fixed; white-space: pre; font-size: 0.8125rem }

/* A line is set as it would be in a printed script. */
.wording { font-family: var(--font-script); font-size: 1.1em; white-space: pre-line; overflow-wrap: anywhere }
.wording.cut { text-decoration: line-through; color: var(--muted-foreground) }
a.wording:not(.cut) { color: inherit; text-decoration: none }
.character { display: block; font-size: 0.75em; font-weight: 600; letter-spacing: 0.06em; text-transform: uppercase; color: var(--muted-foreground) }
.line-id { margin-inline-end: 0.5rem; font-family: ui-monospace, monospace; letter-spacing: 0; text-transform: none; overflow-wrap: anywhere }
.direction { font-style: italic; color: var(--muted-foreground); overflow-wrap: anywhere }
.badge.shouted { color: var(--shouting); background: color-mix(in srgb, #ffa11f 18%, transparent) }
td.wrap > div { padding-block: 0.3rem }
.line-card { --gap: 0.5rem }
.line-card > .row { margin-top: 0.5rem }
.line-card .wording { font-size: 1.6rem; line-height: 1.35 }
:is(.history, .takes) > li > div { display: grid; gap: 0.25rem }

.wording mark { padding: 0; border-radius: 0.15em; color: inherit; background: color-mix(in srgb, var(--primary) 25%, transparent); text-decoration: underline }
.wording .gap { margin-inline: 0.08em; border-inline-start: 0.2em solid var(--primary) }
.was, .now { display: grid; grid-template-columns: 2.75rem 1fr; align-items: baseline; margin: 0 }
.was, :is(.was, .now) > small { color: var(--muted-foreground) }

/* A line is one paragraph, so the diff's count of changed paragraphs says nothing. */
.rewrite > :first-child { display: none }

/* A draft's preview can be long, so its buttons stay in sight. */
dialog.draft { width: 60rem; padding-bottom: 0 }
.draft h2 { outline: none }
.draft > fieldset { min-width: 0; padding: 0; border: 0 }
.draft > fieldset[aria-busy=true] :is(.stats, section) { opacity: 0.6 }
.draft > fieldset > small { margin-top: -0.75rem }
.draft > footer { position: sticky; bottom: 0; z-index: 5; flex-wrap: wrap; padding-block: 1rem; border-top: 1px solid var(--border); background: inherit }
.draft > footer .alert { flex-basis: 100%; margin: 0 }
.draft .stats { grid-template-columns: repeat(auto-fit, minmax(5.25rem, 1fr)); gap: 0.75rem }
.draft td.wrap { width: 75% }
.draft h3 { margin-bottom: 0.5rem }
.draft .fits { max-width: 28rem }
.entry { display: grid; justify-items: start; gap: 0.25rem; font-weight: normal }
.entry p { margin: 0 }
.entry > .row { align-items: baseline }
.entry .change { color: var(--muted-foreground) }

/* A bar is solid for what's done, and pale for what's planned. */
.bar, .bar-key { --bar: var(--primary) }
.loud .bar { --bar: light-dark(#d97706, #ffb961) }
.bar { display: flex; height: 0.5rem; border-radius: 1rem; overflow: hidden; background: var(--muted); print-color-adjust: exact }
.done { background: var(--bar) }
span.planned { background: color-mix(in srgb, var(--bar) 38%, transparent) }
.bar-key { display: flex; align-items: center; gap: 0.375rem; font-size: 0.8125rem; color: var(--muted-foreground) }
.bar-key span { width: 1rem; height: 0.5rem; margin-inline-start: 0.5rem; border-radius: 1rem }
.meters { display: grid; grid-template-columns: 1fr 1fr; gap: 1.5rem }
.meter { display: grid; gap: 0.375rem; align-content: start }
.meter p { display: flex; flex-wrap: wrap; justify-content: space-between; column-gap: 0.5rem; margin: 0; font-size: 0.8125rem }
.meter span { color: var(--muted-foreground) }
.meter b { font-weight: 500; font-variant-numeric: tabular-nums }

/* The cast */
.cast { display: grid; grid-template-columns: repeat(auto-fill, minmax(min(19rem, 100%), 1fr)); gap: 1rem }
.actor { --gap: 0.75rem }
.actor > .row:first-child { flex-wrap: nowrap }
.actor h3 { margin: 0; overflow-wrap: anywhere }
.actor .counts { margin-top: -0.25rem; font-size: 0.875rem }
.actor .end { --gap: 0.375rem }

/* Lists of sessions */
.agenda { display: grid; gap: 0.5rem }
.agenda h3 { margin: 0.75rem 0 0; font-size: 0.875rem; color: var(--muted-foreground) }
.agenda h3:first-child { margin-top: 0.25rem }
.session { display: grid; grid-template-columns: 11rem 1fr minmax(0, 28rem); gap: 0.75rem 1.5rem; align-items: center; padding: 0.875rem 1.25rem }
.session.live { background: color-mix(in srgb, var(--primary) 6%, var(--card)); border-color: color-mix(in srgb, var(--primary) 40%, transparent) }
.session .name { display: flex; flex-wrap: wrap; column-gap: 0.75rem }
.session .when, .session .who { display: grid; align-self: start; overflow-wrap: anywhere }

/* A session's list. The gauges stay in sight while the producer works down a long one. */
.gauges { display: grid; grid-template-columns: 1fr minmax(0, 36rem); gap: 0.75rem 1.5rem; align-items: center; padding: 0.875rem 1.25rem }
.gauges > p { --gap: 1rem; margin: 0 }
.sheet { list-style: none; padding: 0; margin: 0 }
.sheet > li { display: grid; grid-template-columns: auto 1fr auto; gap: 0.25rem 1rem; align-items: start; margin: 0; padding-block: 0.875rem; break-inside: avoid }
.sheet > li + li { border-top: 1px solid var(--border) }
.sheet .text { display: grid; gap: 0.125rem; min-width: 0; max-width: 48rem }
.sheet .text > p { margin: 0 }
.sheet .read { font-size: 1.3rem; line-height: 1.4 }
.sheet .ticked .read, .superseded .read { color: var(--muted-foreground) }
.sheet .marks { display: flex; flex-wrap: wrap; gap: 0.5rem; align-items: center; padding-top: 0.5rem }
.sheet > .part { display: block; margin-top: 1rem; padding-bottom: 0.5rem; border-top: 2px solid; break-after: avoid }
.sheet > .part + li { border-top: 0 }
.part.loud { color: var(--shouting) }
.part h2 { margin: 0; font-size: 1rem; color: inherit }
.tick { display: grid; place-items: center; width: 2.5rem; height: 2.5rem; margin-top: 0.25rem; padding: 0; border: 2px solid var(--border); border-radius: 50%; background: none; color: transparent; print-color-adjust: exact }
button.tick { border-color: var(--input) }
li:not(.ticked) > button.tick:is(:hover, :focus-visible) { border-color: var(--primary) }
.ticked .tick { border-color: var(--primary); background: var(--primary); color: var(--primary-foreground) }
.tick.past { color: var(--muted-foreground) }

/* It's across the row from the tick, and adds no height, so no row moves when it goes. */
.tick-down { order: -1; margin-block: -0.75rem; font-weight: normal; color: var(--muted-foreground); text-decoration: underline dotted }

/* Only the question's lines scroll, so its count and its buttons stay in sight. */
.ticking-down[open] { display: flex; flex-direction: column }
.asked { overflow-y: auto; border-block: 1px solid var(--border) }
.asked label { display: grid; grid-template-columns: auto minmax(3.25rem, auto) 1fr; align-items: baseline; padding: 0.5rem 0.25rem; font-weight: normal }

/* A notice may give hundreds of numbers. */
.toast { max-height: 30dvh; overflow-y: auto; align-items: safe center }
.others hgroup { margin-top: 1.5rem }
.changed { display: grid; justify-items: start; gap: 0.125rem; margin-top: 0.375rem; padding-inline-start: 0.75rem; border-inline-start: 2px solid var(--primary) }
.changed > small { color: var(--primary-text); font-weight: 500 }
.changed .link { font-size: 0.8125rem }
:is(.which-version, .ticking-down) h2 { outline: none }
.choice { display: grid; justify-content: start; gap: 0.375rem; width: 100%; padding: 0.875rem 1.25rem; border-color: var(--input); border-radius: var(--radius) }
.choice:hover { border-color: var(--primary) }
.choice .wording { font-size: 1.3rem; line-height: 1.4 }

@media screen and (width >= 56rem) {
  .gauges { position: sticky; top: calc(var(--look-bars) + 0.5rem); z-index: 1; box-shadow: 0 -0.5rem 0 var(--background) }
}

@media (width < 56rem) {
  .session { grid-template-columns: 1fr 1fr }
  .session .meters { grid-column: 1 / -1 }
  .gauges { grid-template-columns: 1fr }
}

@media screen and (width < 40rem) {
  .meter p { display: grid }
  .sheet > li { grid-template-columns: auto 1fr }
  .sheet .marks { grid-column: 2; padding-top: 0 }
  .tick-down { order: 0; margin-inline-start: auto }
  .changed .link { margin-bottom: 0.5rem }
}
