import ./samples { tight_limits }

test "what one species shows can be entered for another, and changes just that limit" (
  limit: Limit,
  before: Limits,
  source: Limits,
) {
  after = limit.entered(before, " {limit.text_in(source)} ") else panic("that entry fits")
  for other in Limit.all {
    expect other.text_in(after) == other.text_in(if other == limit { source } else { before })
  }
}

test "each limit takes the range that its message gives, and no more" {
  limit = each(Limit.all)
  (under, least, most, over) = match limit {
    :drop => ("9", "10", "3000", "3001")
    :speed => ("0.09", "0.10", "10.00", "10.01")
    :churn => ("9", "10", "1000", "1001")
    :run => ("0", "1", "99", "100")
    :width | :sill | :depth | :length => ("0.00", "0.01", "20.00", "20.01")
  }

  expect limit.accepts.contains("{least} to {most}")
  for text in [least, most] { expect limit.entered(tight_limits(), text) is not none }
  for text in [under, over, "", "1.234", "deep"] {
    expect limit.entered(tight_limits(), text) is none
  }
}
