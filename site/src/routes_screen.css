.route { display: flex; flex-direction: column }
.legs { margin: 0; padding: 0; list-style: none }
.legs li { display: flex; justify-content: space-between; gap: 1rem; padding-block: 0.25rem }
.legs .stop { margin-inline: -0.5rem; padding-inline: 0.5rem; border-radius: 0.4rem; background: color-mix(in oklab, var(--sand) 30%, transparent) }
.legs .muted { white-space: nowrap }
.actions { margin-top: auto }
