.protests { max-width: 52rem }
.empty { --tomato-size: 3.5rem }
.docket { display: grid; gap: 0.75rem; padding: 0; list-style: none }
.docket li { min-width: 0; margin: 0; overflow-wrap: anywhere }
