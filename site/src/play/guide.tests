import test_tabs { css, open_tab }
import ../rules/change { fits_beneath, leads_to }

test "the guide's example keeps the rules, and can't be done at a stroke" {
  for at in 1..example.size {
    expect fits_beneath(example[at].1, example[at].0, example[at - 1].1)
  }

  expect not leads_to(:castle, :park)
}

test "the guide tells of the trays and the hard game, in an ordinary game too" with test_tabs {
  tab = open_tab("/")
  tab.click("How to play")
  expect tab.has_text(css("dialog"), "Trays shows every era's tray")
  expect tab.texts(css("dialog ul strong"))
    == ["False tiles.", "No free verdicts.", "Digging.", "Going back.", "Hints."]
}
