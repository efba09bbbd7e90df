.parts { display: flex; gap: .25rem; border-bottom: 1px solid var(--border) }
.parts a { display: flex; align-items: center; gap: .4rem; margin-bottom: -1px; padding: .6rem .9rem; border-bottom: 2px solid transparent; color: var(--muted-foreground); font-weight: 500; text-decoration: none }
.parts a:hover { color: var(--foreground) }
.parts a[aria-current] { border-color: var(--primary); color: var(--primary-text) }

@media (max-width: 40rem) {
  .parts a { flex: 1; flex-direction: column; gap: .1rem; padding-inline: 0; font-size: .85rem }
}

@media print {
  .parts { display: none }
}
