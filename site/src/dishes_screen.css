.settings { display: flex; flex-wrap: wrap; gap: .25rem; padding-block: .25rem }
.outcome { display: grid; max-width: 16rem; padding-block: .25rem; text-align: start }
.actions { display: flex; flex-wrap: wrap; justify-content: end; gap: .25rem }
