import ./helpers { answer, points }

test "a gap gets no figure, aside or theory" {
  start = "Ann v Bob best of 5;{points("b".repeat(7))}"
  said = answer(start, "{"game b;".repeat(5)}set b 6-0")
  expect said.filter(text => text.contains("IDA") or text.contains("MONTY")) == []
}

test "a gap that ends the match gets Monty's verdict, and then the report" {
  said = answer("Ann v Bob one set", "set bob 6-2")
  expect said[1].starts_with("  MONTY: I said \"Ann is a born winner\", and I was wrong.")
  expect said[2] == "" and said[4].starts_with("THE BACKYARD GAZETTE")
}
