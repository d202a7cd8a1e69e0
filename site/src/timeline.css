.timeline { overflow-x: auto; border: 1px solid var(--border); border-radius: var(--radius); background: var(--card) }
.lanes { --name-width: 14rem; min-width: calc(var(--name-width) + var(--hours) * 5.5rem) }
.lane { display: grid; grid-template-columns: var(--name-width) 1fr; min-height: 4.25rem }
.lane + .lane { border-top: 1px solid var(--border) }

.who { position: sticky; left: 0; z-index: 3; padding-inline: .75rem; background: var(--card); border-right: 1px solid var(--border) }
.who > div { min-width: 0 }
.who strong, .who small, .job strong, .job small { display: block; overflow: hidden; text-overflow: ellipsis; white-space: nowrap }

.track { position: relative; background: var(--muted) }
.track > div { position: absolute; inset-block: 0 }
.track::after {
  content: ""; position: absolute; inset: 0; pointer-events: none;
  background: linear-gradient(to left, var(--border) 1px, transparent 1px) 0 0 / calc(100% / var(--hours)) 100%;
}

.ruler { min-height: 2rem }
.ruler .track { display: flex; align-items: center; background: none }
.ruler span { flex: 1; padding-left: .4rem; font-size: .75rem; color: var(--muted-foreground) }

.on-duty { background: var(--card) }
.track > .drive { inset-block: calc(50% - 1px); background: repeating-linear-gradient(to right, var(--muted-foreground) 0 3px, transparent 3px 5px) }
.track > .slot { inset-block: .5rem; z-index: 1 }
.now { z-index: 2; border-left: 2px solid var(--destructive); opacity: .6; pointer-events: none }

.job {
  container-type: inline-size; display: block; width: 100%; height: 100%; min-width: 0; padding: .2rem .45rem; overflow: hidden; text-align: start;
  border-radius: 5px; border-left: 3px solid var(--job); background: var(--job-tint); font-size: .8rem; line-height: 1.3;
}
.job:hover { filter: brightness(.96) }
.job small { font-size: .72rem }
.job .booked { color: var(--warning); font-weight: 600 }
.lane:has(.booked) { min-height: 4.75rem }
@container (max-width: 10.5rem) { .hours { display: none } }
.job.tight { border-left-color: var(--warning) }
.job :global(svg) { display: inline; width: .9em; height: .9em; margin-right: .25em; vertical-align: -.1em; color: var(--warning) }

.help { display: grid; place-content: center; height: 100%; min-width: .5rem; overflow: hidden; border-radius: 5px; background: var(--primary); color: var(--primary-foreground) }
.track > .need { inset-block: auto .15rem; z-index: 2; height: .85rem }
.mark { display: block; height: 100%; min-width: .85rem; border-radius: 1rem; border: 2px solid var(--card); background: currentColor }
.mark.warning { background: #f0a800 }

.legend { display: flex; flex-wrap: wrap; gap: .25rem 1.25rem; margin: .5rem 0 0; padding: 0; list-style: none; font-size: .8rem; color: var(--muted-foreground) }
.legend li { display: flex; align-items: center; gap: .4rem; margin: 0 }
.legend i { width: 1.25rem; height: .85rem }
.job-key { border-radius: 3px; border-left: 3px solid var(--job); background: var(--job-tint) }
.help-key { border-radius: 3px; background: var(--primary) }
.legend .drive-key { height: 0; border-top: 2px dotted }

@media (max-width: 40rem) {
  .lanes { --name-width: 7rem }
  .who strong { white-space: normal; line-height: 1.2 }
  .who .base, .who > :global(.avatar) { display: none }
}
