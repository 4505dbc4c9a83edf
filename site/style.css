@import "stet/look";

/* The build works out the page's colors, light and dark, from this leaf green. */
@palette { color: #2f6b3c; gray: warm }

:root {
  --radius: 10px;
  --font-size: 15px;
  --font-heading: "Iowan Old Style", "Palatino Linotype", Palatino, Georgia, "Liberation Serif", serif;
  --tint: color-mix(in oklab, var(--primary) 9%, var(--background));
}

h1 { font-size: 2rem }
.hint { display: block; margin-top: .3rem; color: var(--muted-foreground) }
.chips { display: flex; flex-wrap: wrap; gap: .35rem }
.short-form { max-width: 28rem }

/* The menu */
.filters { display: flex; flex-wrap: wrap; align-items: center; gap: .75rem 1.25rem }
.filters > input { flex: 1 1 14rem; max-width: 26rem }
.menu { display: grid; grid-template-columns: repeat(auto-fill, minmax(14.5rem, 1fr)); gap: 1rem; padding: 0; list-style: none }
.recipe-card { position: relative; display: flex; flex-direction: column; margin: 0; overflow: hidden; border: 1px solid var(--border); border-radius: calc(var(--radius) * 1.4); background: var(--card) }
.recipe-card .about { display: flex; flex: 1; flex-direction: column; gap: .45rem; padding: .85rem 1rem 1rem }
.recipe-card h2 { margin: 0; font-family: var(--font-heading); font-size: 1.25rem; line-height: 1.2; overflow-wrap: anywhere }
.recipe-card h2 a { color: inherit; text-decoration: none }
.recipe-card h2 a::after { content: ""; position: absolute; inset: 0 }
.recipe-card:hover h2 a { text-decoration: underline }
.recipe-card p { margin: 0 }
.recipe-card .muted { flex: 1; font-size: .9rem }
.spare { display: flex; gap: .35rem; color: var(--primary-text); font-size: .85rem; line-height: 1.3 }
.spare svg { flex: none; margin-top: .1rem }
.recipe-card.is-chosen { border-color: var(--primary); box-shadow: 0 0 0 1px var(--primary) }
.dinner-controls { position: relative; display: flex; align-items: center; gap: .4rem; max-width: 18rem; margin-top: .35rem }
.dinner-controls .add { flex: 1 }
.stepper { display: flex; flex: 1; align-items: center; justify-content: space-between; border-radius: var(--radius); background: var(--tint); font-weight: 600; white-space: nowrap }
.stepper button { background: none; color: var(--primary-text) }

/* The basket's summary */
.with-panel { display: grid; grid-template-columns: minmax(0, 1fr) 19rem; gap: 1.75rem; align-items: start }
.panel { position: sticky; top: 4.5rem; display: grid; gap: .9rem; padding: 1.15rem; border: 1px solid var(--border); border-radius: calc(var(--radius) * 1.4); background: var(--card) }
.panel > * { margin: 0 }
.panel h2 { font-family: var(--font-heading); font-size: 1.25rem }
.chosen { display: grid; gap: .5rem; max-height: 40vh; overflow: auto; padding: 0; list-style: none; --size: 2.4rem }
.chosen li { display: flex; align-items: center; gap: .6rem; margin: 0; line-height: 1.2; overflow-wrap: anywhere }
.chosen .dish { border-radius: .5rem }
.chosen small { margin-inline-start: auto; color: var(--muted-foreground); white-space: nowrap }
.total { display: flex; max-width: none; align-items: baseline; justify-content: space-between; gap: 0 .5rem; padding-top: .8rem; border-top: 1px dashed var(--input) }
.total strong { font-size: 1.8rem; font-variant-numeric: tabular-nums }
.total small { color: var(--muted-foreground) }
.notice { display: flex; flex-wrap: wrap; align-items: center; justify-content: space-between; gap: .5rem 1rem }
.notice p { flex: 1 1 14rem; margin: 0 }

/* The cupboard */
.question { display: grid; gap: 1.4rem; padding: clamp(1.25rem, 4vw, 2.25rem); border-radius: calc(var(--radius) * 2); background: var(--tint) }
.question p { margin: 0 }
.question h2 { margin: .7rem 0 .5rem; font-family: var(--font-heading); font-size: clamp(1.6rem, 4vw, 2.3rem); line-height: 1.15; overflow-wrap: anywhere }
.question .expected { margin-top: .75rem; font-weight: 600 }
.question .set-aside { margin-top: .75rem; padding-inline-start: .75rem; border-inline-start: 3px solid var(--primary) }
.saving { display: flex; align-items: center; gap: .45rem; color: var(--primary-text); font-weight: 700 }
.replies { display: grid; grid-template-columns: 1fr 1fr minmax(7.2rem, 1fr); gap: .6rem; max-width: 32rem }
.replies > * { min-height: 3.2rem; padding-inline: .5rem; font-size: 1.1rem }
.replies > button { line-height: 1.15; white-space: normal }
.question button:not(.primary), .tinted .button { border: 1px solid var(--input); background: var(--card) }
.exactly { display: flex; flex-flow: row wrap; align-items: baseline; gap: .5rem }
.exactly > div { width: 7rem }
.to-check { flex-wrap: nowrap }
.to-check .button { flex: none }
.remaining { color: var(--muted-foreground) }
.list-heading { margin: .75rem 0 0; font-family: var(--font-heading); font-size: 1.3rem }
.remembered { max-width: calc(100% - 20.75rem) }
.remembered .line { padding-inline-end: .5rem }
.entry { display: grid; grid-template-columns: minmax(0, 1fr) 9rem auto; gap: .6rem; align-items: start }
.entry > div { display: grid; gap: .3rem }
.entry > button { margin-top: calc(1lh + .3rem) }
.entry > .form-error { grid-column: 1 / -1 }
dialog.check-all { width: min(32rem, 100vw); max-width: none }
.check-all header { display: flex; flex-wrap: nowrap; align-items: start; justify-content: space-between; gap: .5rem }
.check-all h2 { margin: 0; font-family: var(--font-heading); font-size: 1.4rem }
.check-all ul { margin: 0 0 -1.5rem; padding: 0; list-style: none }
.check-all .line { align-items: start; margin: 0; padding-inline: 0; border-top: 1px solid var(--border) }
.check-all .recent { color: var(--primary-text) }
.check-all .box { flex: none; width: 7.5rem }
.check-all footer { display: grid; grid-template-columns: 1fr }
.check-all footer button { min-height: 3rem; white-space: normal }
main [tabindex="-1"] { outline: none }

/* A shopping list */
.tinted { padding: .75rem 1rem; border-radius: var(--radius); background: var(--tint) }
.aisle :is(h2, h3) { margin: 0 0 .4rem; color: var(--primary-text); font-size: .8rem; letter-spacing: .06em; text-transform: uppercase }
.aisle ul { margin: 0; padding: 0; border: 1px solid var(--border); border-radius: var(--radius); background: var(--card); list-style: none }
.aisle li { margin: 0; break-inside: avoid }
.aisle li + li { border-top: 1px solid var(--border) }
.line { display: flex; align-items: center; gap: .85rem; padding: .55rem 1rem; font-weight: 400 }
.line .item { display: grid; flex: 1 1 9rem; line-height: 1.3; overflow-wrap: anywhere }
.line .name { font-weight: 600 }
.line .why { color: var(--muted-foreground) }
.line .packs { display: grid; flex: none; line-height: 1.3; text-align: end }
.line .price { flex: none; min-width: 3.6rem; font-variant-numeric: tabular-nums; font-weight: 600; text-align: end }
.tags { display: flex; flex-wrap: wrap; gap: .45rem; margin: 0; padding: 0; list-style: none }
.tags li { margin: 0; padding: .25rem .75rem; border: 1px solid var(--border); border-radius: 1rem; background: var(--card) }
.tags.owned li { border-color: transparent; background: var(--tint) }

/* Saved lists */
.saved-lists { display: grid; gap: .75rem; padding: 0; list-style: none }
.saved-lists li { position: relative; display: flex; align-items: center; gap: 1rem; margin: 0; padding: .85rem 1.15rem; border: 1px solid var(--border); border-radius: calc(var(--radius) * 1.4); background: var(--card) }
.saved-lists li:hover { border-color: var(--primary) }
.saved-lists div { display: grid; flex: 1 }
.saved-lists a { color: inherit; font-family: var(--font-heading); font-size: 1.2rem; font-weight: 700; text-decoration: none }
.saved-lists a::after { content: ""; position: absolute; inset: 0 }
.saved-lists small { color: var(--muted-foreground) }
.saved-lists strong { font-size: 1.2rem }
.plates { display: flex; flex: none; gap: .25rem; width: 9.5rem; --size: 3rem }
.plates .dish { border-radius: .5rem }
.trolley { display: flex; flex-wrap: wrap; align-items: center; gap: .25rem 1rem }
.trolley progress { flex: 1 1 12rem; width: auto }
.trolley p { margin: 0; color: var(--muted-foreground) }
/* This line always has its room, so no row moves under her finger, and a good signal never shows it. */
.unsent { flex-basis: 100%; min-height: 1lh; color: var(--muted-foreground) }
.unsent span { animation: appear .2s 1s backwards }
@keyframes appear { from { opacity: 0 } }
label.line { cursor: pointer }
.line input { width: 1.3rem; height: 1.3rem; margin: 0 }
.line.is-ticked { color: var(--muted-foreground) }
.line.is-ticked .name { text-decoration: line-through }
/* The button's column stays when it goes, so that a tick doesn't reflow its row. */
.tickable { display: grid; grid-template-columns: minmax(0, 1fr) 5.5rem }
.sold-out { height: auto; padding: 0 .4rem; border-radius: 0; border-inline-start: 1px solid var(--border); color: var(--primary-text); font-size: .8rem; line-height: 1.2; white-space: normal; outline-offset: -3px }
.sold-out[aria-expanded=true] { background: var(--tint) }
.suggestions { display: grid; grid-column: 1 / -1; gap: .5rem; padding: .6rem 1rem; background: var(--tint) }
.suggestions p { display: grid; max-width: none; margin: 0; line-height: 1.35 }
.suggestions small { color: var(--muted-foreground) }
.aisle ul:has(.tickable) { overflow: clip }
.saved-recipe { padding: 1.25rem; border: 1px solid var(--border); border-radius: var(--radius); background: var(--card) }
.saved-recipe h2 { margin: 0 0 1rem; font-family: var(--font-heading); font-size: 1.5rem }

/* A recipe */
.recipe-heading { display: flex; flex-wrap: wrap; align-items: center; gap: 1.5rem; margin-bottom: 1rem; --size: 10rem }
.recipe-heading > .dish { border-radius: calc(var(--radius) * 1.4) }
.recipe-heading > .stack { flex: 1 1 16rem; --gap: .6rem }
.recipe-text { display: grid; grid-template-columns: minmax(14rem, 19rem) minmax(0, 40rem); gap: 1.5rem 3rem; align-items: start }
.recipe-text h3 { color: var(--primary-text); font-size: .85rem; letter-spacing: .06em; text-transform: uppercase }
.recipe-text > .stack { --gap: .6rem }
.amounts { padding: 0; list-style: none }
.amounts li { margin: 0; padding: .45rem 0; border-bottom: 1px solid var(--border) }
.method { display: grid; gap: .8rem; font-size: 1.05rem }
.method li::marker { color: var(--primary-text); font-weight: 700 }

/* The editors' screens */
.kitchen-nav { display: flex; gap: 1.5rem; border-bottom: 1px solid var(--border) }
.kitchen-nav a { display: flex; align-items: center; gap: .4rem; margin-bottom: -1px; padding-bottom: .6rem; border-bottom: 2px solid transparent; color: var(--muted-foreground); text-decoration: none }
.kitchen-nav a[aria-current] { border-color: var(--primary); color: var(--foreground); font-weight: 600 }
.editor { max-width: 44rem }
.editor .columns { --column-width: 13rem; --gap: 1rem }
.form-row { display: flex; align-items: start; gap: .6rem }
.form-row > div { flex: 1; min-width: 0 }
.form-row .row-name { flex: 1; padding-top: .35rem; overflow-wrap: anywhere }
.rows { display: grid; gap: .6rem }
.rows legend { font-family: var(--font-heading); font-size: 1.25rem; font-weight: 700 }
.rows [role=combobox] { width: 100% }
.recipe-facts { display: grid; grid-template-columns: auto 2fr 1fr 1fr; gap: .75rem; --size: 4rem }
.recipe-facts > .dish { border-radius: var(--radius) }
.editor textarea { min-height: 8rem }
dialog.roomy { width: 40rem }

/* Signing in */
.welcome { display: grid; grid-template-columns: repeat(auto-fit, minmax(min(20rem, 100%), 1fr)); gap: 2rem 4rem; align-items: center; align-content: center; min-height: 100dvh; padding: 1.5rem max(1.5rem, 50vw - 28rem); background: var(--tint) }
.welcome h1 { font-size: clamp(1.8rem, 5vw, 2.5rem); line-height: 1.1 }
.welcome ol { display: grid; gap: .6rem; font-size: 1.05rem }
.welcome li::marker { color: var(--primary-text); font-weight: 700 }
.welcome h1 span { display: block }
.table-top { display: flex; gap: .5rem; --size: 4.75rem }
.table-top .dish { border-radius: var(--radius) }
.wordmark { display: flex; align-items: center; gap: .5rem; color: var(--primary-text); font-size: 1.2rem; font-weight: 700 }
.sign-in { width: 100%; max-width: 24rem; margin-inline: auto }
.signed-out { visibility: hidden }
.sign-in-again { width: 26rem; border: 0; background: none; box-shadow: none }
.sign-in-again[open] { display: grid; gap: 1rem }
.sign-in-again > .row { order: -1 }
.sign-in-again::backdrop { background: var(--background) }
fieldset[name=code] { display: contents }

/* With no room at the side, a docked summary becomes a bar that stays at the foot of the window. */
@media screen and (width < 56rem) {
  .with-panel { display: flex; flex-direction: column; align-items: stretch; gap: 1rem }
  .remembered { max-width: none }
  .panel { position: static }
  .panel.docked { position: sticky; top: auto; bottom: .75rem; display: flex; align-items: center; justify-content: space-between; padding: .6rem .9rem; box-shadow: 0 4px 20px #0003 }
  .docked > :is(h2, .chosen), .panel.docked:not(:has(.total)) { display: none }
  .docked .total { display: grid; padding: 0; border: 0; line-height: 1.2 }
  .docked .total strong { font-size: 1.35rem }
}

@media screen and (width < 48rem) {
  h1 { font-size: 1.65rem }
  .panel.docked { bottom: 4.5rem }
  .recipe-text { grid-template-columns: 1fr }
  .recipe-heading { gap: 1rem; --size: 6rem }
  .recipe-card { flex-direction: row; --size: 5.5rem }
  .recipe-card > .dish { height: auto }
  .recipe-card .about { min-width: 0 }
  .menu { grid-template-columns: repeat(auto-fill, minmax(min(19rem, 100%), 1fr)) }
  .plates { display: none }
  .exactly label { flex-basis: 100% }
  .entry { grid-template-columns: minmax(0, 1fr) auto }
  .entry > :first-child { grid-column: 1 / -1 }
  .line { gap: .6rem; padding-inline: .75rem }
  .recipe-facts { grid-template-columns: 1fr 1fr }
}

/* On a phone, the price goes under the packs, to make room for "Sold out?". */
@media screen and (width < 32rem) {
  .tickable { grid-template-columns: minmax(0, 1fr) 3.2rem }
  .tickable .line { display: grid; grid-template-columns: auto minmax(0, 1fr) auto; align-content: center; row-gap: 0 }
  .tickable .line > :is(input, .item) { grid-row: span 2 }
  .tickable .price { line-height: 1.3 }
}

@media print {
  .screen-only { display: none }
  .with-panel, .tickable { display: block }
  .panel { position: static; margin-top: 1.5rem; break-inside: avoid }
  .chosen { max-height: none }
}
