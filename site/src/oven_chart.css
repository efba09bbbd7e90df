.chart { display: grid; gap: .25rem; print-color-adjust: exact }
.line { display: grid; grid-template-columns: 17rem 1fr; column-gap: 1rem }
.oven + .oven { margin-top: .75rem; padding-top: 1rem; border-top: 1px solid var(--border) }
h3 { align-self: center; font-size: 1.1rem; overflow-wrap: anywhere }
.name { padding-block: .3rem; line-height: 1.3; overflow-wrap: anywhere }
.name .badge { margin-inline-start: .4rem }
.name small { display: block }
.name .span { display: none }

.marks { position: relative; height: 1.4rem; color: var(--muted-foreground); font-size: .8rem }
.marks span { position: absolute; translate: -50%; white-space: nowrap }
.marks span:first-child { translate: -100%; color: var(--primary-text); font-weight: 700 }
.marks span:last-child { translate: 0 }

.track { position: relative; min-height: 2.4rem; border-right: 2px solid var(--primary); background: repeating-linear-gradient(90deg, var(--border) 0 1px, transparent 1px var(--step)) }
.track > * { position: absolute; top: 50%; translate: 0 -50% }
.track > .muted { left: .5rem }
.heat, .warming, .bar { display: grid; align-items: center; height: 1.6rem; overflow: hidden; font-size: .8rem; white-space: nowrap }
.heat, .warming, .bar { --glow: oklch(calc(.6 + var(--hue) * .003) .15 var(--hue)) }
.heat { justify-content: center; background: var(--glow); color: #2b1608; font-weight: 700 }
.warming { background: repeating-linear-gradient(135deg, var(--glow) 0 2px, transparent 2px 6px) }
.bar { container-type: inline-size; overflow: visible; border: 1px solid var(--glow); border-radius: 6px; background: color-mix(in srgb, var(--glow) 30%, var(--card)) }
.bar span { padding-inline: .35rem }
.waiting { right: 0; border-top: 2px dotted var(--input) }

/* A short bar has its time beside it, on the side that has more room. */
@container (max-width: 3.9rem) {
  .bar span { position: absolute; right: calc(100% + 1px) }
  .bar.early span { right: auto; left: calc(100% + 1px); background: var(--card) }
}

@media (max-width: 48rem) {
  .line { grid-template-columns: 1fr }
  .name .span { display: block }
  .track { min-height: 1.9rem }
  .name { padding-block: .5rem .1rem }
  .marks span:nth-child(even), .marks span:nth-last-child(2):not(:first-child) { display: none }
  .marks span:last-child { display: block }
}
