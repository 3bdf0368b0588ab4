@import "stet/look";

/* Cobalt, as on the village's blue-and-white ware, over the warm gray of dry clay. */
@palette { color: #27508f; gray: warm }

main section { border-top-color: var(--glaze, var(--border)) }

.language { color: var(--muted-foreground); font-size: .875em }
.refusal { padding: 4rem 1rem; text-align: center }
.doorway { padding-top: 8vh }
.doorway > .language { display: block; width: fit-content; margin-inline: auto }
@media (width > 48rem) {
  .own { flex-wrap: wrap }
  .own > .language { flex-basis: 100% }
}

/* A keeper's six links have to fit across a phone, in Vietnamese too. */
@media (width <= 40rem) {
  .shell > header nav a { flex: 1 1 auto; min-width: 0; padding-inline: 0 }
}

.me { flex: 1;  display: flex; align-items: center; gap: .5rem; color: inherit; text-decoration: none }
.reading-width { max-width: 44rem }
.aside { display: block; color: var(--muted-foreground); font-weight: normal }

/* Each component has one color, wherever it's drawn. */
.of-silica { --component: #7fa9c9 }
.of-alumina { --component: #c9a27a }
.of-lime { --component: #6fa98a }
.of-magnesia { --component: #9a83b8 }
.of-alkalis { --component: #e2b84d }
.of-iron { --component: #a5482f }

.component::before { content: ""; display: inline-block; width: .6em; height: .6em; margin-inline-end: .45em; border-radius: 50%; background: var(--component) }
.makeup-bar { display: flex; min-width: 8rem; height: .75rem; overflow: hidden; border-radius: 1rem; background: var(--border) }
.makeup-bar > span { background: var(--component) }
.figures { display: grid; grid-template-columns: repeat(auto-fit, minmax(6rem, 1fr)); gap: .75rem }
.figures dt { color: var(--muted-foreground); font-size: .875em }
.figures dd { margin: 0; font-size: 1.15em; font-variant-numeric: tabular-nums }
.percent-fields { display: grid; grid-template-columns: repeat(auto-fill, minmax(max(9rem, 28%), 1fr)); gap: 1rem }

/* Each standing has a glaze of its own. */
.is-approved { --glaze: #79b29b }
.is-needs_retest { --glaze: #dd9f35 }
.is-refused { --glaze: #b4443a }
.is-untested { --glaze: #b5a48f }

.badge.standing { background: color-mix(in srgb, var(--glaze) 22%, transparent); color: color-mix(in srgb, var(--glaze) 45%, var(--foreground)); font-family: var(--font-sans); vertical-align: middle }

.jar { flex: none; width: 3.5rem; height: 3.5rem; fill: none; stroke-linecap: round }
.jar .shelf { stroke: var(--muted-foreground); stroke-width: 2; opacity: .4 }
.jar .clay { fill: #d9c0a0 }
.jar .glaze { fill: var(--glaze) }
.jar .drips { stroke: var(--glaze); stroke-width: 3.5 }
.jar .shine { stroke: white; stroke-width: 2; opacity: .55 }

.jars { display: grid; grid-template-columns: repeat(auto-fill, minmax(14rem, 1fr)); gap: .625rem; padding: 0; list-style: none }
.jars > li { position: relative; display: flex; align-items: center; gap: .625rem; margin: 0; padding: .5rem .75rem; border: 1px solid color-mix(in srgb, var(--glaze) 35%, transparent); border-radius: var(--radius); background: color-mix(in srgb, var(--glaze) 8%, var(--card)); break-inside: avoid }
.jars > li > div { flex: 1; min-width: 0 }
.jars > li:has(a:hover) { border-color: var(--glaze) }
.jars.roomy { grid-template-columns: repeat(auto-fill, minmax(min(22rem, 100%), 1fr)); gap: 1rem }
.jars.roomy > li { --gap: .5rem; gap: 1rem; padding: 1rem }
.roomy .jar { width: 5.5rem; height: 5.5rem }
.jars:has(.listed-buckets) { align-items: start }
.jars > li:has(.listed-buckets) { flex-wrap: wrap }
.listed-buckets { flex-basis: 100%; margin: 0; padding: .25rem 0 0; border-top: 1px solid var(--border); list-style: none; font-size: .875em }
.listed-buckets > li { display: flex; align-items: center; justify-content: space-between; gap: .5rem; margin: .25rem 0 }
.name { color: inherit; font-weight: 600; text-decoration: none; overflow-wrap: anywhere }
.covering::after { content: ""; position: absolute; inset: 0 }
@media (width > 40rem) {
  .search { flex: 0 1 16rem }
}

/* The keeper's screens */
.tiles > li { flex-wrap: wrap; justify-content: end }
.tiles > li > div { flex: 1 1 15rem }
.tiles small { white-space: normal }
.with-forecast { --column-width: 24rem; align-items: start }
.forecast .jar { width: 2.5rem; height: 2.5rem }
.forecast[aria-busy=true] { opacity: .5 }
.mark { font-size: .875em; font-weight: normal }

/* Loads */
.loads td:last-child { flex-basis: 100% }
@media (width > 40rem) {
  .loads td:last-child { width: 60%; padding-block: .5rem }
}

.load-lines { display: flex; flex-wrap: wrap; gap: .25rem .375rem; margin: 0; padding: 0; list-style: none }
.load-lines > li { margin: 0; padding: 0 .5rem; border: 1px solid var(--border); border-radius: var(--radius); overflow-wrap: anywhere }
.load-form > .stack { --gap: .375rem }
.entered { display: inline-flex; flex-wrap: wrap; align-items: center; gap: .125rem .375rem; white-space: normal; overflow-wrap: anywhere }

/* Where each batch went. The tables' columns line up from one batch to the next. */
.trail { --gap: .5rem; margin-top: 1.5rem; padding-inline-start: .875rem; border-inline-start: 3px solid var(--border) }
.trail h3 { font-size: 1em }
@media (width > 40rem) {
  .trail th { width: 16% }
  .trail th:is(:nth-child(2), :last-child) { width: 26% }
}

/* A glaze's page */
.standing-card { display: grid; grid-template-columns: auto 1fr; align-items: center; gap: .75rem 1.25rem; padding: 1.25rem; border: 1px solid color-mix(in srgb, var(--glaze) 35%, transparent); border-radius: var(--radius); background: color-mix(in srgb, var(--glaze) 8%, var(--card)) }
.standing-card > hgroup > h2 { color: color-mix(in srgb, var(--glaze) 45%, var(--foreground)) }
.standing-card > .stack { grid-column: 1 / -1 }
@media (width > 40rem) {
  .standing-card .jar { grid-row: span 2; align-self: start; width: 7rem; height: 7rem }
  .standing-card > .stack { grid-column: 2 }
}

.changes { overflow-wrap: anywhere }
.changes > p { font-weight: 500 }
.changes > ul { margin: .25rem 0 0; padding-inline-start: 1.25rem; list-style: disc }
p.mistyped { overflow-wrap: anywhere }
.note { white-space: pre-line; overflow-wrap: anywhere }
.scale { display: flex; align-items: center; gap: .5rem }
.scale input { width: 6.5rem; text-align: end }

.verdicts { display: grid; gap: 1rem; padding: 0; list-style: none }
.verdicts > li { margin: 0; padding-inline-start: .875rem; border-inline-start: 3px solid #b4443a }
.verdicts > .was-passed { border-color: #79b29b }
.verdicts details { padding: 0; border: 0; color: var(--muted-foreground); font-size: .875em; overflow-wrap: anywhere }
.verdicts summary { width: fit-content; padding-block: .25rem; font-weight: normal }

.buckets { display: grid; grid-template-columns: repeat(auto-fill, minmax(min(22rem, 100%), 1fr)); align-items: start; gap: 1rem; padding: 0; list-style: none }
.buckets > li { --gap: .625rem; margin: 0; padding: 1rem; border: 1px solid color-mix(in srgb, var(--glaze) 35%, transparent); border-radius: var(--radius); background: color-mix(in srgb, var(--glaze) 8%, var(--card)); break-inside: avoid }
.buckets > .emptied { border: 1px dashed var(--border); background: none }
.buckets .portions { color: var(--muted-foreground); font-size: .875em; overflow-wrap: anywhere }
.buckets .figures dd { font-size: 1em }
.bucket-form label { overflow-wrap: anywhere }
.buckets button { width: fit-content }

.reading { --dot: #3c8f6e; display: flex; align-items: center; gap: 1rem; color: var(--muted-foreground) }
.reading.over { --dot: var(--destructive); color: var(--dot); font-weight: 600 }
tr:has(.over) { --row-background: color-mix(in srgb, #b4443a 8%, var(--background)) }
.gauge { position: relative; width: clamp(3.5rem, 12vw, 11rem); height: .5rem; border-radius: 1rem; background: linear-gradient(to right, var(--border) 25%, #79b29b99 25% 75%, var(--border) 75%) }
.gauge > span { position: absolute; top: 50%; width: .875rem; height: .875rem; translate: -50% -50%; border: 2px solid var(--background); border-radius: 50%; background: var(--dot) }

/* These tables never scroll sideways. Their words wrap, and their figures stay whole. */
.recipe-and-firings { --column-width: 26rem }
.weighing, .comparison { container-type: inline-size }
:is(.weighing, .comparison) :is(th, th *), .reading { white-space: normal }
.weighing th button { text-align: inherit }
.weighing .wrap { min-width: 0; overflow-wrap: anywhere }
@container (width <= 40rem) {
  .weighing :is(th, td) { padding-inline: .3rem }

  /* The comparison fits without its gauges and its column of shifts. */
  .gauge, .comparison tr > :nth-child(4) { display: none }
  .comparison :is(th, td) { padding-inline: .3rem; font-size: .8125rem }
}

@container (width <= 20rem) {
  .comparison :is(th, td) { padding-inline: .2rem; font-size: .75rem }
}

/* Writing a recipe */
.recipe-form { max-width: none }
.outlook { min-height: 2.25rem }
.outlook:empty { display: none }
.ingredients { --gap: .5rem }
.ingredients > strong { font-weight: 500 }
.ingredient { display: grid; grid-template-columns: 1fr 7.5rem auto; align-items: center; gap: .25rem .5rem; overflow-wrap: anywhere }
.ingredient > .field-error { grid-area: 2 / 1 / auto / -1 }
.ingredient input { text-align: end }

/* Accounts */
.people { align-items: start }
.people small { overflow-wrap: anywhere }
.sign-in { width: 100%; max-width: 24rem; margin-inline: auto }
.signed-out { visibility: hidden }
.sign-in-again { width: 26rem; border: 0; background: none; box-shadow: none }
.sign-in-again[open] { display: grid; gap: 1rem }
.sign-in-again > .row { order: -1 }
.sign-in-again::backdrop { background: var(--background) }
