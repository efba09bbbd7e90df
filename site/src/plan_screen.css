.note { padding-inline-start: 1rem; border-inline-start: 3px solid var(--primary); white-space: pre-line; overflow-wrap: anywhere }

.own { display: flex; justify-content: space-between; align-items: start; gap: 1rem }
.own h3 { overflow-wrap: anywhere }
.setting { color: var(--primary-text); font-size: 1.3rem; font-weight: 600 }
