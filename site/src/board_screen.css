.unopened { --tomato-size: 5rem }

.panels { display: grid; gap: 1.5rem 2rem; align-items: start; margin-top: 1.75rem }
.panels > * { min-width: 0 }

@media (min-width: 64rem) {
  .panels { grid-template-columns: 1fr 20rem; grid-template-rows: auto 1fr }
  .standings { grid-area: 1 / 1 / span 2 }
}
