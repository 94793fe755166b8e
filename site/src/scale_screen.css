.scale { max-width: 52rem }
.empty { --tomato-size: 3.5rem }

.queue { --tomato-size: 2.5rem; display: grid; gap: 0.75rem; padding: 0; list-style: none }
.queue li { display: flex; flex-wrap: wrap; gap: 0.75rem 1rem; align-items: center; margin: 0 }
.queue li > * { margin: 0 }
.who { display: grid; flex: 1 1 12rem; overflow-wrap: anywhere }
.who strong { font-size: 1.1rem }

/* A typed character can end an inline isolate early, but it can't leave a box. */
bdi { display: inline-block }

form { display: flex; flex-flow: row wrap; gap: 0.5rem; align-items: start }
form button, .input { min-height: 2.75rem }
.grams { width: 9rem }
.grams input { min-width: 0; font-size: 1.2rem; text-align: end }

@media (max-width: 40rem) {
  form { width: 100% }
  .grams { flex: 1 }
}
