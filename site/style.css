@import "stet/look";

/* Cobalt, as on the village's blue-and-white ware, over the warm gray of dry clay. */
@palette { color: #27508f; gray: warm }

:root { --font-heading: "Noto Serif", Cambria, "Liberation Serif", "Times New Roman", serif }

.me { display: flex; align-items: center; gap: .5rem; color: inherit; text-decoration: none }
.reading-width { max-width: 44rem }
.aside { display: block; color: var(--muted-foreground); font-weight: normal }

/* Each component has one color, wherever it's drawn. */
.of-silica { --component: #7fa9c9 }
.of-alumina { --component: #c9a27a }
.of-lime { --component: #6fa98a }
.of-magnesia { --component: #9a83b8 }
.of-alkalis { --component: #e2b84d }
.of-iron { --component: #a5482f }

.component::before { content: ""; display: inline-block; width: .6em; height: .6em; margin-inline-end: .45em; border-radius: 50%; background: var(--component) }
.makeup-bar { display: flex; min-width: 8rem; height: .75rem; overflow: hidden; border-radius: 1rem; background: var(--border) }
.makeup-bar > span { background: var(--component) }
.figures { display: grid; grid-template-columns: repeat(auto-fit, minmax(6rem, 1fr)); gap: .75rem }
.figures dt { color: var(--muted-foreground); font-size: .875em }
.figures dd { margin: 0; font-size: 1.15em; font-variant-numeric: tabular-nums }
.percent-fields { display: grid; grid-template-columns: repeat(auto-fill, minmax(max(9rem, 28%), 1fr)); gap: 1rem }

/* Signing in */
.sign-in { width: 100%; max-width: 24rem; margin-inline: auto }
.signed-out { visibility: hidden }
.sign-in-again { width: 26rem; border: 0; background: none; box-shadow: none }
.sign-in-again[open] { display: grid; gap: 1rem }
.sign-in-again > .row { order: -1 }
.sign-in-again::backdrop { background: var(--background) }
fieldset[name=code] { display: contents }
