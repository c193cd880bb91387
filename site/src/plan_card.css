.plan { border-color: var(--warning) }
.plan.on { border-color: var(--primary); background: var(--sky) }
.plan.on button { background: var(--card) }
h3 { font-size: 1.3rem }

.timetable { margin: 0; padding: 0; list-style: none }
.timetable li { display: grid; grid-template-columns: 3.4rem minmax(0, 1fr) }
time { grid-row: span 2; font-variant-numeric: tabular-nums }
strong, small { position: relative; padding-left: 1rem; border-left: 2px solid var(--primary) }
small { padding-bottom: 0.7rem }
.stop strong, .stop small { border-left-style: dotted }
li:last-child strong { border-image: linear-gradient(var(--primary) 0.7rem, transparent 0) 1 }
strong::before {
  content: ""; position: absolute; top: 0.4rem; left: -6px; width: 10px; height: 10px;
  border-radius: 50%; background: var(--primary);
}
