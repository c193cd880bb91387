.hours { display: grid; gap: 0.5rem; grid-template-columns: repeat(6, minmax(0, 1fr)) }
.hours :global(input) { min-width: 0; padding-inline: 0.25rem; font-size: 1rem; text-align: center }
.hours > :global(:has(.field-error)) { grid-column: 1 / -1 }
.hours :global(label) { gap: 0.1rem; font-size: 0.8rem; text-align: center }

.chart { display: flex; gap: 2px; margin: 0; padding: 0; list-style: none; font-variant-numeric: tabular-nums }
.chart li { display: flex; flex: 1; flex-direction: column-reverse; min-width: 0; text-align: center; white-space: nowrap }
.hour { padding-top: 0.2rem; border-top: 1px solid var(--border); font-size: 0.72rem; color: var(--muted-foreground) }
.knots { font-size: 0.78rem; font-weight: 600 }

/* The colors change at Beaufort forces 4 and 5. They say nothing about anyone's limits. */
.bar { border-radius: 4px 4px 0 0; background: #7cc4d6 }
.bar.fresh { background: #2f8fab }
.bar.strong { background: #e09a3e }

@media (width < 54rem) {
  .chart { gap: 1px }
  .hour, .knots { font-size: 0.65rem }
}
