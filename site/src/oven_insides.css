.scrubber { display: flex; align-items: center; gap: 1rem }
.scrubber b { min-width: 5.5rem; color: var(--primary-text); font-size: 1.2rem; font-variant-numeric: tabular-nums }
.scrubber input { flex: 1; min-width: 0 }

.inside { display: grid; grid-template-columns: 12rem minmax(0, 1fr); gap: .5rem 1rem; padding-block: 1rem .5rem; border-top: 1px solid var(--border) }
.inside h3 { font-size: 1.1rem; overflow-wrap: anywhere }
.inside small { display: block; margin-bottom: .25rem }
.dial-at { margin: 0 }
.racks { display: grid; grid-template-columns: repeat(auto-fill, minmax(min(100%, 14rem), 1fr)); gap: 1.25rem }

@media (max-width: 48rem) {
  .inside { grid-template-columns: minmax(0, 1fr) }
  .racks { grid-template-columns: 1fr 1fr; gap: .75rem }
}
