.stats { grid-template-columns: repeat(3, auto) }
.stats dd { font-size: 1.4rem }
details { border: 0 }
.rest { padding-top: 1rem; border-top: 1px solid var(--border) }
