@import "stet/look";

/* The blue of a blueprint. The build works out the page's other colors from it. */
@palette { color: #1d4e89; gray: cool }

:root {
  --radius: 6px;
  --font-figures: ui-monospace, "SF Mono", Menlo, Consolas, monospace;
  --overlap: light-dark(#12794a, #55cf93);
  --gap-color: light-dark(#c0271f, #ff8a80);
  --reopened: light-dark(#a35c00, #f2b65a);
  --hatching: repeating-linear-gradient(135deg, color-mix(in srgb, var(--gap-color) 40%, transparent) 0 1.5px, transparent 1.5px 6px);
}

/* Each discipline has one color wherever it appears. */
.structures { --ink: light-dark(#2563b8, #7db1f7) }
.brakes { --ink: light-dark(#b8530f, #f5a268) }
.stowage { --ink: light-dark(#7d45b5, #c5a0f0) }

/* A name or a unit may be one long word. */
main, dialog { overflow-wrap: anywhere }

.figure { font-variant-numeric: tabular-nums; font-weight: 600 }
.written { white-space: pre-line }
.back { display: inline-flex; gap: 0.3rem; align-items: center; font-size: 0.875rem; text-decoration: none }

.board { overflow-wrap: normal }
.board :is(.row-link, small) { overflow-wrap: anywhere; white-space: normal }
.board :is(.agreed, .room) { white-space: normal }
.board .row-link { font-weight: 600 }
.board small { display: block; min-width: 8rem }
@media (width >= 48rem) { .board td { padding-block: 0.7rem } }
.legend { display: flex; flex-wrap: wrap; gap: 0.25rem 1rem; color: var(--muted-foreground); font-size: 0.8125rem }
.legend > span::before { content: ""; display: inline-block; width: 1rem; height: 5px; margin-inline-end: 0.35rem; border-radius: 2px; background: var(--ink); vertical-align: middle }

.verdict { display: flex; gap: 0.75rem; align-items: start }
.verdict > svg { flex: none; margin-top: 0.2rem }
.verdict p { max-width: none; margin: 0.2rem 0 0; color: var(--foreground) }

/* A dimension's screen has the viewer's form beside the drawing, or under it on a small screen. */
.workbench, .picture, .record { display: grid; grid-template-columns: minmax(0, 1fr); gap: 1.75rem; align-items: start }
.picture { gap: 1.25rem }
@media (width >= 60rem) {
  .workbench:has(> .panel) { grid-template-columns: minmax(0, 1fr) 20rem }
  .workbench > .panel { grid-area: 1 / 2 / span 2; position: sticky; top: 4.5rem }
}
/* These wrap to the next row before a figure would be broken. */
.figures { display: flex; flex-wrap: wrap; margin: 0; overflow-wrap: break-word }
.figures > div { flex: 1 1 8rem; max-width: 100% }
.verdict + .workbench { padding-top: 0.5rem }
.figures dd { font-size: 1.375rem }
.range-fields { display: grid; grid-template-columns: 1fr 1fr; gap: 0.5rem 0.75rem; align-items: start }
.range-fields > label { min-width: 0; grid-row: 1 }
.range-fields > :not(label) { grid-column: 1 / -1 }
.range-fields.stacked > label { grid-area: auto / 1 / auto / -1 }  /* A long value needs the whole width. */
.range-fields.stacked input { min-width: 16ch }
.choices { --gap: 0.5rem 1.5rem }
.proposals { display: grid; grid-template-columns: 1fr 1fr; gap: 0.375rem }
.proposals > [aria-pressed=true] { box-shadow: inset 0 0 0 2px var(--primary-text) }
.panel .primary { height: auto; min-height: 2rem; white-space: normal }
.panel > .link { align-self: start; justify-self: start }
.consequences { display: grid; gap: 0.5rem; font-size: 0.875rem }
.consequences:empty { display: none }

.related :is(h2, p) { max-width: none; margin: 0 0 0.25rem }
.related li { flex-wrap: wrap }
.related li > div { flex: 1 1 12rem }

.reasons { display: grid; grid-template-columns: repeat(auto-fill, minmax(max(13rem, 30%), 1fr)); gap: 1.5rem; margin: 0; padding: 0; list-style: none }
.reasons:empty { display: none }
.reasons > li { display: grid; gap: 0.25rem; align-content: start; padding-top: 0.6rem; border-top: 3px solid var(--ink) }
.reasons h3 { margin: 0; color: var(--ink); font-size: 0.875rem }
.reasons :is(button, .badge) { justify-self: start }
.reasons p { margin: 0 }

/* A main column, with a panel beside it if there's room. */
.beside { display: grid; grid-template-columns: minmax(0, 1fr) 21rem; gap: 2rem; align-items: start }
@media (width < 60rem) { .beside { grid-template-columns: minmax(0, 1fr) } }

.shell > header nav .badge { padding-inline: 0.4rem; background: color-mix(in srgb, var(--reopened) 15%, var(--background)); color: var(--reopened) }
.account { height: auto; text-align: start; line-height: 1.2 }
.account .wide-only { max-width: 30vw; overflow: hidden; text-overflow: ellipsis }
.account small { display: block; color: var(--muted-foreground); font-weight: 400 }

.sign-in { width: 100% }
.signed-out { visibility: hidden }
.sign-in-again { width: 26rem; border: 0; background: none; box-shadow: none }
.sign-in-again[open] { display: grid; gap: 1rem }
.sign-in-again > .row { order: -1 }
.sign-in-again::backdrop { background: var(--background) }
fieldset[name=code] { display: contents }
