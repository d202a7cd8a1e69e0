@import "stet/look";

/* The orange of a burner's flame marks what takes two people. Ordinary jobs are a quiet blue. */
@palette { color: #c2410c; gray: cool }

:root {
  --job: light-dark(#3f6fa6, #7aa7d9);
  --job-tint: color-mix(in srgb, var(--job) 17%, var(--card));
  --lift-tint: color-mix(in srgb, var(--primary) 8%, var(--card));
}

fieldset.bare { display: contents }
.my-day { width: 100%; max-width: 42rem; margin-inline: auto }
.day-header { display: flex; flex-wrap: wrap; align-items: center; justify-content: space-between; gap: 1rem }
.day-picker { display: flex; gap: .25rem }
.day-picker input { width: auto }
.logo { margin-bottom: .5rem; width: 2.5rem; height: 2.5rem; color: var(--primary-text) }
.short-form { max-width: 26rem }

.sign-in { width: 100%; max-width: 24rem; margin: 8vh auto 0 }
.signed-out { visibility: hidden }
.sign-in-again { width: 26rem; border: 0; background: none; box-shadow: none }
.sign-in-again[open] { display: grid; gap: 1rem }
.sign-in-again > .row { order: -1 }
.sign-in-again::backdrop { background: var(--background) }

.person { display: flex; align-items: center; gap: .75rem; min-width: 0 }
.person small { display: block }
.role { text-transform: capitalize }
.side-by-side { display: grid; grid-auto-flow: column; grid-auto-columns: minmax(0, 1fr); gap: 1rem }

.with-aside { display: grid; grid-template-columns: minmax(0, 1fr); gap: 2.5rem; align-items: start }
@media (min-width: 56rem) { .with-aside { grid-template-columns: minmax(0, 2fr) minmax(0, 1fr) } }

dialog.roomy { width: 36rem }
.when-fields { display: grid; grid-template-columns: repeat(3, minmax(0, 1fr)); gap: 1rem }
@media (max-width: 36rem) {
  .when-fields { grid-template-columns: repeat(2, minmax(0, 1fr)) }
  .when-fields > :first-child { grid-column: span 2 }
}
.zone-form { max-width: 40rem; align-items: center }
