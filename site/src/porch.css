.porch { display: grid; grid-template-columns: repeat(auto-fit, minmax(min(19rem, 100%), 1fr)); gap: 2rem 4rem; align-items: center; align-content: center; max-width: 56rem; min-height: 90dvh; margin-inline: auto; padding: 1.5rem }
.pitch { display: grid; gap: 0.5rem }
.pitch p { margin: 0 }
.name { color: var(--primary-text); font-size: 2rem; font-weight: 700; letter-spacing: -0.02em }
svg { width: 100%; height: auto; margin-top: 1rem }
rect, path { fill: var(--ink, var(--foreground)) }
.shared { fill: var(--overlap); opacity: 0.16 }
