.offers li { display: grid; grid-template-columns: minmax(0, 1fr) auto; gap: .4rem 1rem; align-items: start; overflow-wrap: anywhere }
.offers b { font-weight: 600 }
.offers small { white-space: normal }
.settings { grid-column: 1 / -1; display: flex; flex-wrap: wrap; gap: .25rem }
