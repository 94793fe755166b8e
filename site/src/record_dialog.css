.record { overflow-wrap: anywhere }
.record > button { align-self: end; justify-self: end }
article { --tomato-size: 2.5rem; display: flex; gap: 1rem; align-items: start }
h3, p { margin: 0 }
p { font-size: 0.875rem }
