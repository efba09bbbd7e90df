@import "stet/look";

/* Fired clay, on warm grays. The build works out the page's other colors from this one. */
@palette { color: #b4451f; gray: warm }

:root { --radius: 10px; --font-size: 15px; --font-heading: "Iowan Old Style", Charter, Georgia, "DejaVu Serif", serif }
:root { --primary-soft: color-mix(in srgb, var(--primary) 12%, light-dark(#fff8f0, var(--card))) }
h1 { font-size: 1.9rem; overflow-wrap: anywhere }
h2 { font-family: var(--font-heading); font-size: 1.25rem }
.brand { font-family: var(--font-heading) }
main.flow { --gap: 1.25rem }
main > h2, main > hgroup:has(h2) { margin-top: 2.25rem }
li p, fieldset > p { margin: 0 }

.short-form { max-width: 42rem }
.fields { display: grid; grid-template-columns: repeat(auto-fit, minmax(8.5rem, 1fr)); gap: 1rem; align-items: start }

main.doorway { padding-top: 10vh }
main.doorway > a.brand { display: flex; justify-content: center; align-items: center; gap: .5rem; color: inherit; font-size: 1.4rem; font-weight: 600; text-decoration: none }
.doorway > :is(h1, a) { display: block; text-align: center }
.sign-in { width: 100%; max-width: 26rem; margin-inline: auto }
.sign-in h1 { font-size: 1.4rem }
.signed-out { visibility: hidden }
.sign-in-again { width: 26rem; border: 0; background: none; box-shadow: none }
.sign-in-again[open] { display: grid; gap: 1rem }
.sign-in-again > .row { order: -1 }
.sign-in-again::backdrop { background: var(--background) }
fieldset[name=code] { display: contents }

.cards { display: grid; grid-template-columns: repeat(auto-fill, minmax(min(100%, 19rem), 1fr)); gap: 1rem; padding: 0; list-style: none }
.cards:empty { display: none }
dialog.form-dialog { width: 38rem }
dialog p { overflow-wrap: anywhere }

@media print {
  main button, main .button, .shell > header > .row { display: none }
}
