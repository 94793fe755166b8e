.news { --tomato-size: 1.35rem; display: grid; gap: 0.7rem; margin: 0; padding: 0; list-style: none }
li { display: flex; gap: 0.65rem; align-items: start; margin: 0 }
p { margin: 0; line-height: 1.35; overflow-wrap: anywhere }
