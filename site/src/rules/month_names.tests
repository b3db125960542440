test "any start of a month's name, from three letters up, names that month and no other" {
  for month in Month.all {
    for size in 0..=month.label.size {
      start = month.label.first_bytes(size)
      for text in [start, start.upper_ascii(), start.lower_ascii(), "  {start}\u{a0}"] {
        named = Month.all.filter(other => names(text, other))
        if size < 3 { expect named.is_empty() } else { expect named == [month] }
      }
    }
  }
}

test "nothing else names a month" {
  for text in ["11", "Sept.", "Mayo", "Ma y", "ember", "Jan 2027", "   ", "Mär"] {
    expect not Month.all.any(month => names(text, month))
  }
}

expect first_misnamed([], 0) is none
expect first_misnamed(["Nov", "Dec", "Jan"], 10) is none
expect first_misnamed(["Sep", "Nov", "Oct"], 8) == Month.october
