p { margin: 0; font-size: 0.875rem }
.offer { --gap: 0.5rem }
.offer > button { align-self: start; justify-self: start }
