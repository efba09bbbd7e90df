.up-next { padding: 1rem 1.25rem; border-radius: var(--radius); background: var(--primary-soft); overflow-wrap: anywhere }
.up-next h2 { margin-bottom: .25rem; color: var(--primary-text); font-size: 1.5rem }
.up-next p { margin: 0; font-size: 1.1rem }
.up-next small { display: block; margin-top: .5rem }
.up-next.due { background: var(--primary) }
.up-next.due * { color: var(--primary-foreground) }

@media print {
  .up-next { display: none }
}
