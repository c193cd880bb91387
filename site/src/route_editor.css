form { max-width: 50rem }
.leg { display: grid; flex: 1; padding-block: 0.35rem; gap: 0.5rem 0.75rem; grid-template-columns: minmax(0, 1fr) 7rem 10rem auto }
.stop { margin-inline: -0.5rem; padding-inline: 0.5rem; border-radius: 0.5rem; background: color-mix(in oklab, var(--sand) 30%, transparent) }
.leg > button { margin-top: 1.6rem }

@media (width < 40rem) {
  .leg { grid-template-columns: minmax(0, 2fr) minmax(0, 4fr) auto }
  .stop { grid-template-columns: minmax(0, 1fr) minmax(0, 1fr) auto }
  .leg > :global(:first-child) { grid-column: 1 / -1 }
}
