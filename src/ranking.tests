fn load_of(span: Size, crosswind_kmh: u16, rating_kmh: Rating, customers_beyond: Int = 0) -> Load {
  Load { span, crosswind_kmh, rating_kmh, customers_beyond }
}

fn ranked(take loads: List<Load>) -> List<Size> {
  rank(edit loads)
  loads.map(load => load.span)
}

test "a weak span in a lighter wind ranks above a strong one in a heavier wind" {
  expect ranked([load_of(1, 200, 250), load_of(2, 120, 100), load_of(3, 0, 1)]) == [2, 1, 3]
}

test "spans that show the same percentage are still ranked exactly" {
  expect ranked([load_of(1, 201, 200, 900), load_of(2, 151, 150)]) == [2, 1]
}

test "of spans that tie, the one with more customers is first, and then the earlier one" {
  loads: List<Load> = [load_of(1, 100, 100, 5), load_of(2, 150, 150, 9), load_of(3, 50, 50, 5)]
  expect ranked(loads) == [2, 1, 3]
}

test "a span is suspect from the moment that it reaches the threshold" {
  expect load_of(1, 250, 250).is_suspect(100, :unchecked)
    and not load_of(1, 249, 250).is_suspect(100, :unchecked)
  expect load_of(1, 200, 250).is_suspect(80, :unchecked)
    and not load_of(1, 199, 250).is_suspect(80, :unchecked)
  expect load_of(1, 249, 250).percent() == 99
}

expect ranked([]) == []
