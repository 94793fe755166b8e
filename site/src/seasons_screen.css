.seasons { display: grid; grid-template-columns: repeat(auto-fill, minmax(min(20rem, 100%), 1fr)); gap: 1rem; padding: 0; list-style: none }
.seasons li { margin: 0; overflow-wrap: anywhere }
.top { --tomato-size: 3.25rem; display: flex; gap: 1rem; align-items: center }
.top p { display: grid; margin: 0 }
.top strong { font: 700 1.6rem / 1.2 var(--font-heading) }
.top button { flex: none; margin-inline-start: auto }
