import ./helpers { answer, points }

test "Monty fills a silence, without repeating himself" {
  said =
    answer("Ann v Bob", "ace; b; df; a; b; a;".repeat(12)).filter(text => text.contains("MONTY"))
  expect said.has("  MONTY: A serve like that is how Ann avoids talking about feelings.")
  expect Set.of(said).size == said.size
}

test "Ida enjoys a failed theory" {
  expect answer("Ann v Bob one short set;{points("b".repeat(15))}", "b")
    .has("  IDA: A sample is not a personality.")
}
