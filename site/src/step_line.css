.step { display: flex; align-items: start; gap: .75rem; margin: 0 }
.what { flex: 1; padding-top: .25rem; overflow-wrap: anywhere }
.what b { margin-inline-end: .25rem; font-weight: 600 }
.what small { display: block }
.what button { margin-top: .4rem }
.sign { display: grid; flex: none; place-items: center; width: 2rem; height: 2rem; border-radius: 50%; background: var(--muted); color: var(--muted-foreground) }
.sign.in { background: var(--primary-soft); color: var(--primary-text) }
.sign.out { background: var(--success-soft); color: var(--success) }
.sign.dial { background: var(--warning-soft); color: var(--warning) }

.step > input { flex: none; width: 1.6rem; height: 1.6rem; margin: .2rem 0 0 }
.done .what b { color: var(--muted-foreground); text-decoration: line-through }
.done .sign { opacity: .45 }
