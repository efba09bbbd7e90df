.rack { position: relative; box-sizing: content-box; width: min(100%, calc(14rem * var(--shape))); aspect-ratio: var(--shape); border-radius: 3px; outline: 1px solid var(--input); box-shadow: 0 4px 0 var(--input); background: repeating-linear-gradient(90deg, transparent 0 9px, var(--border) 9px 10px); print-color-adjust: exact }
.pan { position: absolute; display: grid; place-items: center; overflow: hidden; border: 1px solid var(--muted-foreground); border-radius: 7px; background: var(--muted); font-size: .8rem; line-height: 1.15; text-align: center; overflow-wrap: anywhere }
.pan span { padding: .15rem }
.pan.chosen { border-color: var(--primary); background: var(--primary-soft) }

.small-rack { flex: none; width: min(4.5rem, calc(3.5rem * var(--shape))); box-shadow: 0 3px 0 var(--input); background: none }
.small-rack .pan { border-color: var(--input); border-radius: 3px }
.small-rack .pan.chosen { border-color: var(--primary); background: var(--primary) }

@media (max-width: 48rem) {
  .pan { font-size: .7rem }
}
