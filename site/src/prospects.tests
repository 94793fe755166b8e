// The scenes in src/ cover the rest. Only a weight from before there were protests can be corrected
// and not protested.

const final_figure = Standing {
  grams: 900,
  place: 2,
  best_rival: 1_000,
  is_leading: false,
  is_stuck: true,
  could_pass: false,
  is_correctable: false,
  is_protestable: false,
  is_under_protest: false,
  is_out: false,
}

test "nobody is pointed to a protest of a weight that can only be corrected" {
  older = Standing { ..final_figure, is_correctable: true }
  expect remedy_for([final_figure, older]) == "a steward corrects a weight"
}
