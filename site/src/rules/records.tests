import ./examples { flat_out, run_of }

test "a shift's runs neither overlap nor leave a gap" {
  first = run_of(flat_out(5))
  expect [4, 5, 6].map(start => are_back_to_back([first, run_of(flat_out(1), start: start)]))
    == [false, true, false]
}
