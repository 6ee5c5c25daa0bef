// The keyboard's shortcuts, and the help.
import test_tabs { css, role }
import ./helpers { open_empty_ledge }

with test_tabs

test "the number keys move the sliders, and stop at their ends" {
  tab = open_empty_ledge()
  for key in ["1", "1", "2", "4", "4", "3"] { tab.press(key) }
  expect (tab.value("Runniness"), tab.value("Pace")) == ("640", "8")

  tab.type("Runniness", "1000")
  tab.type("Pace", "1")
  tab.press("2")
  tab.press("3")
  expect tab.texts(css("#mix, #pace")) == ["Slurry, 1000 units a blob", "1 blob a second"]
}

test "holding a key down turns the tint on just once" {
  tab = open_empty_ledge()
  tab.key_down("w")
  tab.key_repeat("w")
  tab.key_up("w")
  expect tab.is_visible(css(".legend"))
  tab.press("s")
  expect tab.is_visible("Shoo the swallows")
}

test "the help opens from its button or its key, and closes again" {
  tab = open_empty_ledge()
  tab.click("How it works")
  expect tab.has_text(role(:dialog), "It sets when it's down to 400")
  expect tab.texts(css("dialog li b")) == ["Dribble", "Carve", "Moisten", "Flip", "Take back"]
  expect tab.has_text(role(:dialog), "such as the nest, stays where it is")
  expect tab.has_text(css("dialog .shortcuts"), "Flip")
  tab.click("Close")
  tab.press("?")
  expect tab.is_visible(role(:dialog))
  tab.press("escape")
  expect not tab.is_visible(role(:dialog))
}
