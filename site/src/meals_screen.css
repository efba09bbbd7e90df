.meals { display: grid; grid-template-columns: repeat(auto-fill, minmax(min(100%, 26rem), 1fr)); gap: 1rem; padding: 0; list-style: none }
.meals:empty { display: none }
.card { position: relative; display: flex; align-items: start; gap: 1rem }
.card > div:last-child { display: grid; gap: .25rem; min-width: 0 }
h3 { margin: 0; font-size: 1.25rem; overflow-wrap: anywhere }

/* A leaf from a wall calendar. */
.leaf { flex: none; display: grid; width: 3.5rem; overflow: hidden; border: 1px solid var(--border); border-radius: var(--radius); text-align: center }
.leaf span { background: var(--primary); color: var(--primary-foreground); font-size: .75rem; font-weight: 600; text-transform: uppercase }
.leaf b { font: 600 1.6rem/1.6 var(--font-heading) }

/* The title's link covers the whole card. */
h3 a { color: inherit; text-decoration: none }
h3 a::after { content: ""; position: absolute; inset: 0 }
.card:hover { border-color: var(--primary) }
