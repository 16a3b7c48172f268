@import "stet/look";

/* The build works out the page's colors from this one. `stet doc PAGE-PARTS.look` has the other settings, and the classes. */
@palette { color: #0f766e }

.sign-in { width: 100%; max-width: 24rem; margin-inline: auto }
.signed-out { visibility: hidden }
.sign-in-again { width: 26rem; border: 0; background: none; box-shadow: none }
.sign-in-again[open] { display: grid; gap: 1rem }
.sign-in-again > .row { order: -1 }
.sign-in-again::backdrop { background: var(--background) }
fieldset[name=code] { display: contents }
.short-form { max-width: 30rem }
.form-dialog { width: 30rem }
.tight { --gap: 0.375rem }

.item-text { flex: 1 1 12rem; min-width: 0; overflow-wrap: anywhere }
.item-text strong { font-weight: 550 }
.item-text small:empty { display: none }
.power { margin-inline-start: 0.25rem; color: var(--muted-foreground); font-variant-numeric: tabular-nums; white-space: nowrap }

.bar { display: flex; height: 0.5rem; overflow: hidden; border-radius: 0.25rem; background: var(--muted) }
.with-bar { display: inline-flex; align-items: center; gap: 0.75rem }
.with-bar .bar { width: 7rem }
.bar .confirmed { background: var(--primary) }
