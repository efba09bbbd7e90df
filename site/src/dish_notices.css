.left-out, .too-long { padding: 1rem 1.25rem; border-radius: var(--radius); background: var(--warning-soft) }
.left-out h2, .too-long h2, .already-baked h2 { display: flex; align-items: center; gap: .5rem; font-size: 1.1rem }
.left-out h2, .too-long h2 { color: var(--warning) }
.left-out ul, .too-long ul, .already-baked ul { display: grid; gap: .75rem; margin-top: .75rem; padding: 0; list-style: none }
.left-out li { display: flex; flex-wrap: wrap; justify-content: space-between; align-items: start; gap: .5rem 1rem }
.left-out li > :first-child { flex: 1 1 18rem }
.left-out b, .too-long b, .already-baked b { overflow-wrap: anywhere }
.advice { display: flex; align-items: center; gap: .4rem }
