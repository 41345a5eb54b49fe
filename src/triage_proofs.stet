// Why the customers beyond the work list's spans add up to the totals.
//
// Take a table with a row for each span and a column for each pole. A cell has the pole's customers
// if the span is in the work list and the pole is beyond it. Then add it up both ways.
part of triage

spec fn cell(poles: [Pole], needs_work: [Bool], load: Load, pole: Int) -> Int {
  if network.is_first_chosen(poles, load.span, needs_work)
      and network.is_beyond(poles, pole, load.span) {
    Int(poles[pole].customers)
  } else {
    0
  }
}

spec fn listed_customers(poles: [Pole], needs_work: [Bool], load: Load) -> Int {
  if network.is_first_chosen(poles, load.span, needs_work) { load.customers_beyond } else { 0 }
}

spec fn waiting_customers(poles: [Pole], needs_work: [Bool], pole: Int) -> Int {
  if network.is_beyond_any(poles, pole, needs_work) { Int(poles[pole].customers) } else { 0 }
}

proof fn counts_each_customer_once(survey: Survey, needs_work: [Bool]) {
  require needs_work.size == survey.grid.poles.size

  spec poles = survey.grid.poles
  claim survey.ranked.sum(load => listed_customers(poles, needs_work, load))
    == range_list(0, poles.size).sum(pole => waiting_customers(poles, needs_work, pole))

  prove every load in survey.ranked {
    listed_customers(poles, needs_work, load)
      == range_list(0, poles.size).sum(pole => cell(poles, needs_work, load, pole))
  } by {
    row_adds_up(poles, needs_work, load)
  }

  prove every pole in 0..poles.size {
    waiting_customers(poles, needs_work, pole)
      == survey.ranked.sum(load => cell(poles, needs_work, load, pole))
  } by {
    column_adds_up(survey, needs_work, pole)
  }

  sum_by_rows_or_columns(
    survey.ranked,
    range_list(0, poles.size),
    (load, pole) => cell(poles, needs_work, load, pole),
    load => listed_customers(poles, needs_work, load),
    pole => waiting_customers(poles, needs_work, pole),
  )
}

proof fn row_adds_up(poles: [Pole], needs_work: [Bool], load: Load) {
  require load.customers_beyond == network.customers_beyond(poles, load.span)

  claim listed_customers(poles, needs_work, load)
    == range_list(0, poles.size).sum(pole => cell(poles, needs_work, load, pole))
}

proof fn column_adds_up(survey: Survey, needs_work: [Bool], pole: Int) {
  require needs_work.size == survey.grid.poles.size and 0 <= pole < needs_work.size

  spec poles = survey.grid.poles
  claim waiting_customers(poles, needs_work, pole)
    == survey.ranked.sum(load => cell(poles, needs_work, load, pole))

  (first, customers) = (network.first_chosen(poles, pole, needs_work), Int(poles[pole].customers))
  network.has_one_first_chosen(survey.grid, pole, needs_work)
  one_span_adds_up(survey.ranked, first, customers)
}

proof fn one_span_adds_up(loads: [Load], span: Int, customers: Int) {
  claim loads.sum(load => if load.span == span { customers } else { 0 })
    == loads.count(load => load.span == span) * customers
}
