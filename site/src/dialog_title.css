/* It isn't a control, so it gets no ring when it has the focus. */
h2 { margin: 0; outline: none }
