h2, .effect { overflow-wrap: anywhere }
.effect { display: grid; gap: .75rem }
.effect > * { margin: 0 }
.serving { color: var(--primary-text); font-size: 1.2rem; font-weight: 600 }
.effect li { flex-wrap: nowrap; justify-content: space-between }
.effect li b { min-width: 0; font-weight: 600 }
.effect li span { flex: none; font-variant-numeric: tabular-nums }
