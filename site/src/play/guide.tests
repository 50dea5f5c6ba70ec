import ../rules/change { fits_beneath, leads_to }

test "the guide's example keeps the rules, and can't be done at a stroke" {
  for at in 1..example.size {
    expect fits_beneath(example[at].1, example[at].0, example[at - 1].1)
  }

  expect not leads_to(:castle, :park)
}
