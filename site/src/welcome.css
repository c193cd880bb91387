.welcome {
  display: grid; grid-template-columns: minmax(0, 34rem) 24rem; gap: 2rem 4rem;
  place-content: center; align-items: center; min-height: 100dvh; padding: 2rem 1.25rem 9rem;
  background: url(/coast.svg) bottom / 100% 9rem no-repeat, linear-gradient(var(--sky), var(--background));
}
.name { font-size: 1.25rem; font-weight: 650; color: var(--primary-text) }
.pitch h1 { font-size: clamp(1.75rem, 4vw, 2.9rem); line-height: 1.12 }
.pitch h1 + p { font-size: 1.1rem; color: var(--muted-foreground) }

@media (width < 52rem) { .welcome { grid-template-columns: minmax(0, 24rem) } }
