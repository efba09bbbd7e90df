fieldset { display: grid; gap: .75rem; margin-top: .5rem }
legend { font: 600 1.1rem var(--font-heading) }
.choices { --gap: .4rem }
.setting { display: grid; grid-template-columns: 1fr 1fr auto; gap: 1rem; align-items: start }
.setting > button { margin-top: 1.65rem }
