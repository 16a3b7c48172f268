@import "stet/look";

/* The build works out the page's colors from this one. `stet doc PAGE-PARTS.look` has the other settings, and the classes. */
@palette { color: #157347 }

:root { --amber: #e9a21b }

.error-page { max-width: 36rem; margin-inline: auto; padding: 10vh 1rem 2rem }
.sign-in { width: 100%; max-width: 24rem; margin-inline: auto }
.sign-in .emblem { width: 2.5rem; height: 2.5rem; color: var(--primary-text) }
.signed-out { visibility: hidden }
.sign-in-again { width: 26rem; border: 0; background: none; box-shadow: none }
.sign-in-again[open] { display: grid; gap: 1rem }
.sign-in-again > .row { order: -1 }
.sign-in-again::backdrop { background: var(--background) }
fieldset[name=code] { display: contents }
.short-form { max-width: 30rem }
.short-form input { width: 100% }
.form-dialog { width: 30rem }
.form-dialog small { white-space: normal }
.tight { --gap: 0.375rem }

.item-text { flex: 1 1 12rem; min-width: 0; overflow-wrap: anywhere }
.item-text strong { font-weight: 550 }
.item-text small { overflow: visible; white-space: normal }
.list > li:has(.item-text) { flex-wrap: wrap }
.item-text ~ label { flex: none; margin-inline-end: auto }
.item-text small:empty { display: none }
.limit { color: var(--muted-foreground); white-space: nowrap }
.power { margin-inline-start: 0.25rem; color: var(--muted-foreground); font-variant-numeric: tabular-nums; white-space: nowrap }

.bar { display: flex; height: 0.5rem; overflow: hidden; border-radius: 0.25rem; background: var(--muted) }
.with-bar { display: inline-flex; align-items: center; gap: 0.75rem }
.with-bar .bar { width: 7rem }
.confirmed { background: var(--primary-text) }
.unanswered { background: repeating-linear-gradient(135deg, var(--amber) 0 4px, color-mix(in srgb, var(--amber) 40%, transparent) 4px 8px) }
.swatch { display: inline-block; width: 0.7em; height: 0.7em; margin-inline-end: 0.5em; border-radius: 2px }

.progress .stats > div { padding-top: 0; border-top: 0 }
.gauge .bar { height: 1.75rem; border-radius: 0.375rem }
.gauge .target { padding: 0.25rem 0.5rem 0 0; border-inline-end: 2px solid var(--foreground); font-size: 0.8rem; text-align: end }
@media (prefers-reduced-motion: no-preference) { .gauge span, .gauge .target { transition: width 0.5s } }

.declare { max-width: none; display: flex; flex-flow: row wrap; align-items: start; gap: 1rem }
.declare > div { flex: 1 1 12rem }
.declare > button { align-self: end }
/* It's a label's height from the top, so it stays level when a message appears under a field. */
@media (min-width: 40rem) { .declare > button { align-self: start; margin-top: calc(1lh + 0.375rem) } }

.desk { --column-width: 24rem }
.proposed:empty { display: none }
.turn-heading {
  display: flex; flex-wrap: wrap; align-items: baseline; justify-content: space-between; gap: 0 1rem;
  padding: 0.4rem 0.75rem; border-radius: var(--radius); background: var(--muted); font-size: 0.95rem;
}
.turn-heading small { color: var(--muted-foreground); font-weight: 400 }
.turn-heading + .list { padding-inline: 0.75rem }

.duties.urgent { border-color: var(--amber); background: color-mix(in srgb, var(--amber) 7%, var(--card)) }
.instructions { display: block; margin-top: 0.25rem; color: var(--foreground); white-space: pre-line }
.answers { flex: none }
@media (max-width: 40rem) {
  .item-text:has(~ label), .person { flex-basis: 100% }
  .answers:has(.primary) { flex: 1 0 100% }
  .answers button { flex: 1; min-height: 2.75rem }
}

.detail, .due { display: block }

.chart { margin: 0 }
.chart .plot { position: relative; height: 13rem; border-bottom: 1px solid var(--border) }
.chart svg { width: 100%; height: 100% }
.chart polygon { fill: color-mix(in srgb, var(--primary-text) 30%, transparent); stroke: var(--primary-text); stroke-width: 1.5; vector-effect: non-scaling-stroke }
.chart polyline { fill: none; stroke: var(--amber); stroke-width: 2; stroke-dasharray: 6 4; vector-effect: non-scaling-stroke }
.chart .target { position: absolute; inset: auto 0 0 }
.chart .target span { position: absolute; bottom: 100%; padding-bottom: 0.25rem; color: var(--amber); font-size: 0.8rem }
.chart figcaption { display: flex; justify-content: space-between; margin-top: 0.375rem; color: var(--muted-foreground); font-size: 0.8rem }
