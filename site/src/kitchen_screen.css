.oven { display: flex; gap: 1.25rem; align-items: start }
.oven h3 { margin-bottom: .25rem; font-size: 1.1rem; overflow-wrap: anywhere }

/* An oven from the front, with a line for each rack behind its glass. */
.door { flex: none; position: relative; display: grid; align-content: space-evenly; width: 5.5rem; height: 6.25rem; padding-inline: .3rem; border: solid light-dark(#4a423d, #6b625b); border-width: 1.4rem .5rem .6rem; border-radius: .5rem; background: linear-gradient(#f7c884, #e8893f) }
.door::before { content: ""; position: absolute; inset: -1rem 0 auto; height: .6rem; background: radial-gradient(circle, #e9e2da .25rem, transparent .3rem) 0 0 / 25% 100% }
.door span { height: 2px; background: #4a423d }
