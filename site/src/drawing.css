.drawing { display: grid; gap: 0.75rem; container-type: inline-size }
.drawing h2 { margin: 0 }
.drawing h2 span { font-weight: 400 }

.lane { display: grid; grid-template-columns: 8rem minmax(0, 1fr); min-height: 3.5rem }
.label { align-self: center; display: grid; line-height: 1.25 }
.label strong { color: var(--ink); font-weight: 600 }
.label small { color: var(--muted-foreground) }
.label small.warning { color: var(--reopened) }

/* The margin leaves room for the values that are written beyond a bar's ends. */
.track { grid-column: -2; position: relative; margin-inline: max(2.75rem, var(--figure-length) * 1ch + 0.75rem, var(--tick-length) * 0.5ch); font: 0.8125rem var(--font-figures) }
.track > * { position: absolute; transition: left 0.2s, width 0.2s }
@media (prefers-reduced-motion) { .track > * { transition: none } }

.axis { min-height: 1.5rem }

/* Every label is written if there's room, or else every second or every fourth. The rest have no size. */
.axis .track { container-type: inline-size }
.axis span { --stride: 1; translate: -50%; color: var(--muted-foreground); white-space: nowrap }
.axis span:nth-child(2n + 1) { --stride: 2 }
.axis span:nth-child(4n + 1) { --stride: 4 }
.axis span { font-size: clamp(0px, (var(--stride) * var(--step) * 1cqi - (var(--tick-length) + 1) * 1ch) * 1000, 0.75rem) }
.axis span:first-child { font-size: 0.75rem }

.tick { inset-block: 0; border-left: 1px solid var(--border) }
.missing { top: 50%; inset-inline: 0; translate: 0 -50%; padding: 0.15rem; border: 1px dashed var(--input); border-radius: 3px; background: var(--card); color: var(--muted-foreground); font-family: var(--font-sans); text-align: center }

.band { inset-block: 0; min-width: 1px }
.band.overlap { background: color-mix(in srgb, var(--overlap) 16%, transparent) }
.band.gap { background: var(--hatching) }
.band.agreed { border-inline: 1px dashed var(--foreground); opacity: 0.55 }

.bar { top: 50%; height: 1.125rem; min-width: 2px; translate: 0 -50%; border-radius: 3px; background: var(--ink) }
.bar.cut-low { border-start-start-radius: 0; border-end-start-radius: 0; background: linear-gradient(to right, transparent, var(--ink) 1.5rem) }
.bar.cut-high { background: linear-gradient(to left, transparent, var(--ink) 1.5rem) }
.bar.cut-low.cut-high { background: linear-gradient(to right, transparent, var(--ink) 1.5rem calc(100% - 1.5rem), transparent) }
.low, .high { position: absolute; top: 50%; translate: 0 -50%; padding-inline: 0.2rem; border-radius: 3px; background: var(--card); white-space: nowrap }
.low { right: calc(100% + 0.25rem) }
.high { left: calc(100% + 0.25rem) }

/* The overlap and the gap are drawn as dimension lines, with a stroke at each end. */
.outcome { border-block: 1px solid var(--border); font-weight: 600 }
.outcome.overlap { --ink: var(--overlap) }
.outcome.gap { --ink: var(--gap-color) }
.outcome .bar { border-inline: 2px solid var(--ink); border-radius: 0; background: linear-gradient(var(--ink) 0 0) center / 100% 2px no-repeat; color: var(--ink); font-weight: 700 }

.span, .leeway { --ink: var(--foreground) }
.leeway .bar:not(.single) { outline: 1.5px solid var(--ink); outline-offset: -1.5px; background: color-mix(in srgb, var(--ink) 15%, transparent) }

.step, .unsaved { min-height: 2.25rem }
.step { --ink: var(--muted-foreground); color: var(--muted-foreground) }
.step .label { display: flex; flex-wrap: wrap; gap: 0 0.5rem; align-items: baseline }
.step .bar, .unsaved .bar { height: 0.625rem }
.step.last { --ink: var(--foreground); color: var(--foreground) }
.step.reopened { --ink: var(--reopened) }
.step.reopened .bar:not(.single) { outline: 1.5px solid var(--ink); outline-offset: -1.5px; background: repeating-linear-gradient(135deg, var(--ink) 0 2px, var(--card) 2px 5px) }
.unsaved { --ink: var(--primary-text) }
.unsaved .bar { outline: 2px dashed var(--ink); outline-offset: -2px; height: 0.875rem; background: var(--card) }

/* One value is a diamond, whose middle is at that value. */
.bar.single::before { content: ""; position: absolute; top: 50%; left: 0; width: 0.75rem; height: 0.75rem; translate: -50% -50%; rotate: 45deg; background: var(--ink) }
.bar.single:is(.cut-low, .cut-high)::before { opacity: 0.25 }
.bar.single .high { left: 0.75rem }

.thumbnail { position: relative; display: grid; gap: 4px; width: 12rem; max-width: 100%; padding-block: 5px; pointer-events: none }
.thumbnail .band, .line > div { position: absolute }
.thumbnail .band.agreed { z-index: 1; border-inline-style: solid; opacity: 0.9 }
.line { position: relative; height: 5px }
.line > div { inset-block: 0; min-width: 3px; border-radius: 2px; background: var(--ink) }
.line.unheard { height: 3px; margin-top: 2px; border-top: 1px dashed var(--ink) }

@container (width < 32rem) {
  .lane { grid-template-columns: minmax(0, 1fr); min-height: 0 }
  .label { display: flex; flex-wrap: wrap; gap: 0 0.5rem; align-items: baseline; padding-top: 0.4rem }
  .track { height: 2rem }
  .axis .track { height: 1.25rem }

  /* Long values would leave no room for a bar, so they go above and below its ends. */
  .long .track { margin-inline: calc(max(var(--figure-length), var(--tick-length)) * 0.5ch) }
  .long .lane:has(.bar) .track { height: 3.75rem }
  .long .low { inset: auto auto calc(50% + 0.65rem) 0; translate: -50% }
  .long .bar .high, .long .bar.single .high { inset: calc(50% + 0.65rem) auto auto 100%; translate: -50% }
}
