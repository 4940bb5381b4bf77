test "a write is only explained by about as much as would have built up by then" {
  write = Write { previous: 0, dose_start: 95, end: 100, offset: 0, size: 1000 }
  suspect = Suspect { write, late: 90 }
  expect suspect.is_explained_by(each(601, 900, 2000))
  expect not suspect.is_explained_by(each(0, 12, 600, 2001))
}
