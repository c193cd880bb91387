.stats { grid-template-columns: repeat(3, auto) }
.stats dd { font-size: 1.4rem }
details { border: 0 }
