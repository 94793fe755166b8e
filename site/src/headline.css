.headline { display: flex; flex-wrap: wrap; gap: 1.5rem 2.5rem; align-items: center; justify-content: space-between; padding: clamp(1.1rem, 3vw, 2rem); border-radius: calc(var(--radius) * 1.5) }
.facts { display: grid; flex: 1 1 22rem; gap: 1.25rem }
h1 { margin: 0; font-size: clamp(1.5rem, 3vw, 2.25rem); line-height: 1.15; overflow-wrap: anywhere }
dl { display: grid; grid-template-columns: repeat(2, minmax(0, 13rem)); gap: 1rem; margin: 0 }
dt, dd { margin: 0; color: #cfe0cb; font-size: 0.875rem; overflow-wrap: anywhere }
.figure { color: #fff; font: 700 clamp(1.6rem, 3.2vw, 2.4rem) / 1.15 var(--font-heading) }
.lead .figure { color: #ffd479 }
.prizes { justify-self: start }

.bench { display: grid; flex: 1.3 1 30rem; grid-auto-columns: minmax(0, 9rem); grid-auto-flow: column; grid-template-rows: auto auto; justify-content: center; min-width: 0; margin: 0; padding: 0; list-style: none }
.bench li { display: grid; grid-row: span 2; grid-template-rows: subgrid; grid-template-columns: minmax(0, 1fr); margin: 0 }
.fruit { --tomato-size: 100%; place-self: end center; scale: 0.92; transform-origin: bottom; transition: width 0.6s }
.tag { display: grid; align-content: start; padding: 0.5rem 0.25rem 0; border-top: 0.5rem solid #c9a26b; text-align: center; font-size: 0.8125rem }
.tag strong { font-size: 1rem; font-variant-numeric: tabular-nums }
.tag span { display: -webkit-box; overflow: hidden; color: #cfe0cb; line-height: 1.3; overflow-wrap: anywhere; -webkit-box-orient: vertical; -webkit-line-clamp: 2 }
.leading strong { color: #ffd479 }

@media (max-width: 40rem) {
  .bench { grid-auto-columns: minmax(0, 6.5rem) }
  .bench li:nth-child(n + 4) { display: none }
}
