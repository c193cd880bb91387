.route { display: flex; flex-direction: column }
.legs { margin: 0; padding: 0; list-style: none }
.legs li { display: flex; justify-content: space-between; gap: 1rem; padding-block: 0.25rem }
.legs .muted { white-space: nowrap }
.actions { margin-top: auto }
