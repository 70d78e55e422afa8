.progress { display: flex; flex-wrap: wrap; gap: 0.75rem 0.25rem; margin: 0; padding: 0; list-style: none }
.progress > li { flex: var(--count) 1 0; color: var(--muted-foreground); white-space: nowrap }
.progress > li::after { content: ""; padding-inline-end: 0.75rem }
.progress > li::before { content: ""; display: block; height: 0.625rem; margin-bottom: 0.35rem; border-radius: 3px; background: var(--part) }
.progress b { color: var(--foreground) }
.is-settled { --part: var(--overlap) }
.is-narrowing { --part: var(--primary-text) }
.is-ready { --part: color-mix(in srgb, var(--primary-text) 45%, var(--background)) }
.is-waiting { --part: var(--border) }
.is-conflict { --part: var(--gap-color) }
.is-reopened { --part: light-dark(#e5a01e, #f2b65a) }

.progress, .turns { padding-bottom: 1rem }
.turns ul { display: grid; grid-template-columns: repeat(auto-fill, minmax(min(20rem, 100%), 1fr)); gap: 0.75rem; margin: 0.6rem 0 0; padding: 0; list-style: none }
.turns a { display: grid; gap: 0.15rem; align-content: start; height: 100%; padding: 0.75rem 1rem; color: inherit; text-decoration: none }
.turns a:hover { border-color: var(--primary-text) }
.turns span { color: var(--primary-text) }
