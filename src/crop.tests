import ./samples

test "a stage lasts until the next begins, even across the new year" {
  pear = samples.orchard().blocks[0].crop
  for (date, name) in [
    ("2027-03-31", "dormant"),
    ("2027-04-01", "bloom"),
    ("2027-06-28", "bloom"),
    ("2027-06-29", "fruit"),
    ("2027-12-31", "dormant"),
    ("2028-02-29", "dormant"),
    ("2028-04-01", "bloom"),
  ] {
    expect stage_on(pear, samples.date(date)).name == name
  }
}
