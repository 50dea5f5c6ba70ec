import test_tabs { css, open_tab, wait }
import ../helpers { dig, drawn_on, era_shown, lay, square }

with test_tabs

test "the keys change layer as far as is open, and put a tile down" {
  tab = open_tab("/")
  for key in ["u", "d", "d"] { tab.press(key) }
  expect era_shown(tab) == "1880"
  tab.click("Bog, 1 left")
  tab.press("escape")
  tab.click(square("C4"))
  expect drawn_on(tab, "C4") == "green"
  tab.press("u")
  expect era_shown(tab) == "Today"
}

test "Escape puts the tile down while a square's tooltip is showing" {
  tab = open_tab("/")
  dig(tab)
  tab.click("Bog, 1 left")
  tab.hover(square("C4"))
  wait(1s)
  expect tab.is_visible(css(".tip"))
  tab.press("escape")
  expect tab.attribute("Bog, 1 left", "aria-pressed") == "false"
  expect not tab.is_visible(css(".tip"))
}

test "one Escape empties the hand, wherever the pointer or the focus has come to rest" {
  tab = open_tab("/")
  dig(tab)
  for target in [square("C4"), square("A1"), "How to play", "Changes", css("#case-1 > button")] {
    for uses_keys in [false, true] {
      tab.click("Bog, 1 left")
      if uses_keys {
        tab.press_in(target, "tab")
        tab.press("shift+tab")
      } else {
        tab.hover(target)
      }

      wait(1s)
      tab.press("escape")
      expect tab.attribute("Bog, 1 left", "aria-pressed") == "false"
    }
  }
}

test "in a dialog, Escape closes that, and leaves the tile in the hand" {
  tab = open_tab("/")
  dig(tab)
  lay(tab, "Station", ["D5"])
  tab.click("Bog, 1 left")
  for path in ["Trays", "Changes", "How to play", "Towns", "Towns/Start this town again"] {
    for label in path.split('/') { tab.click(label) }
    expect tab.count(css("dialog")) == 1
    tab.press("escape")
    expect tab.count(css("dialog")) == 0 and tab.attribute("Bog, 1 left", "aria-pressed") == "true"
  }

  // None of them is still counted as open, which would leave this Escape to the tooltip.
  tab.hover(square("C4"))
  wait(1s)
  expect tab.is_visible(css(".tip"))
  tab.press("escape")
  expect tab.attribute("Bog, 1 left", "aria-pressed") == "false"
}
