.sheet { container-type: size; aspect-ratio: 210 / 297; padding: 1rem; background: #fff; color: #000; box-shadow: 0 0 0 1px var(--border), 0 2px 10px #0002 }

/* The type scales with the sheet, and all else is in ems, so a card fits paper of any size or shape. */
.frame { display: flex; flex-direction: column; gap: 1.1em; justify-content: space-between; height: 100%; padding: 2.6em 2.3em 2.3em; border: 0.33em solid; outline: 0.08em solid; outline-offset: -0.8em; font: min(3cqw, 2.1cqh) / 1.15 var(--font-heading); text-align: center; overflow-wrap: anywhere }
h2, p { max-width: none; margin: 0; color: inherit; text-wrap: balance }

.contest, .closed { letter-spacing: 0.14em; text-transform: uppercase }
.season { margin-top: 0.25em; font-size: 2.2em; font-weight: 700 }
h2 { font-size: 4.2em; line-height: 1.05 }
.grower { margin-top: 0.25em; font-size: 3.2em; font-style: italic }
.entry { align-self: center; min-width: 55%; padding-top: 1.1em; border-top: 0.08em solid }
.weight { font-size: 3em; font-weight: 700; white-space: nowrap }
.variety { margin-top: 0.2em; font-size: 1.8em; font-style: italic }
.grower.long { font-size: 2.2em }
.season.long, .variety.long { font-size: 1.5em }

/* The rosette takes the room that the words leave. */
.rosette { position: relative; flex: 0 1 17em; min-height: 0 }
.medal { position: absolute; inset-block: 0; left: 50%; height: 100%; aspect-ratio: 100 / 125; translate: -50% }
.medal > svg { display: block; width: 100%; height: 100%; fill: #fff; stroke: #000; stroke-width: 0.7; stroke-linejoin: round }
.ribbon { fill: #17382a }
.stitches { stroke-width: 0.5; stroke-dasharray: 1.5 1.5 }
.center { --tomato-size: 100%; position: absolute; top: 22%; left: 28%; width: 44% }

/* The usual green prints as the same gray as the skin. */
.center :global(.tomato) { --leaf: #17382a }

@media print {
  .sheet { height: 100vh; aspect-ratio: auto; padding: 12mm; box-shadow: none; break-inside: avoid }
  .sheet + .sheet { break-before: page }
}
