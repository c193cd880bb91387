.option { --gap: 0.6rem; padding-top: 1rem; border-top: 1px solid var(--border) }
.starts { display: grid; gap: 0.4rem; grid-template-columns: repeat(auto-fill, minmax(5.2rem, 1fr)) }
.starts > * { display: grid; gap: 0; height: auto; padding: 0.4rem 0; justify-items: center; line-height: 1.25 }
.starts.with-stops { grid-template-columns: repeat(auto-fill, minmax(8.5rem, 1fr)) }
.starts span { display: grid; padding-inline: 0.3rem; white-space: normal }
.starts small { font-weight: 400; font-size: 0.75rem }
.starts > [aria-pressed=true] { border-color: var(--primary); background: var(--primary); color: var(--primary-foreground) }
