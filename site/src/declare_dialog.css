.stats { display: grid; grid-template-columns: repeat(3, auto); gap: 0.75rem; margin: 0 }
.stats dd { font-size: 1.35rem; white-space: nowrap }
