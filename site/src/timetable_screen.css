.timetable, .timetable ol { margin: 0; list-style: none }
.timetable { padding-block: .25rem }
.timetable ol { display: grid; gap: .75rem; padding: 0 }
.slot { display: grid; grid-template-columns: 7rem minmax(0, 1fr); column-gap: 1rem; margin: 0; padding-block: .9rem; break-inside: avoid }
.slot + .slot { border-top: 1px solid var(--border) }
.slot h2 { font-family: inherit; font-size: 1.1rem; font-variant-numeric: tabular-nums; line-height: 2rem; white-space: nowrap }
.serve, .serve h2 { color: var(--primary-text) }
.serve b { display: flex; align-items: center; gap: 1.15rem; padding-inline-start: .45rem; font-size: 1.1rem }

@media (max-width: 40rem) {
  .slot { grid-template-columns: minmax(0, 1fr); row-gap: .25rem }
}

@media print {
  .filter { display: none }
  .timetable { padding: 0; border: 0; box-shadow: none }
  .slot { grid-template-columns: 6rem minmax(0, 1fr); padding-block: .35rem }
  .timetable ol { gap: .5rem }
}
