import shading { vec2 }
import test_tabs { css, open_blank_tab, wait }
import ./looking { is_ice, open_sea }

with test_tabs

test "the page counts the birds and their catch, and marks the depths where they are" {
  set_time_limit(480s)
  sea = open_sea()
  (diving, caught) = (sea.twin.colony.places_under_water().size, sea.twin.curtain.catches.size)
  tally = "{diving} diving · {36 - diving} resting · {caught} fish caught"
  expect sea.tab.texts(css(".masthead p")) == [tally]

  // The surface is 120 pixels down, and 104 meters fill 600.
  mark = sea.tab.bounding_box(css(".gauge span", text: "40 m"))
  expect (mark.y + mark.height / 2.0 - 351.0).abs() < 2.0

  sea.tab.press("p")
  sea.let_pass(3s)
  expect sea.tab.texts(css(".masthead p")) != [tally]
  expect sea.tab.attribute("Pause", "aria-pressed") == "false"
}

test "the buttons melt the ice and add more" {
  set_time_limit(480s)
  sea = open_sea()
  sea.tab.click("Melt ice")
  sea.let_pass(0s)
  expect not is_ice(sea.color(vec2(100, 1)))

  for button in ["Add ice", "Hurry", "Pause"] { sea.tab.click(button) }
  sea.let_pass(3s)
  expect is_ice(sea.color(vec2(83, 1))) and not is_ice(sea.color(vec2(100, 1)))
}

test "on a phone the controls fit, the world runs by itself, and the help opens and closes" {
  set_time_limit(480s)
  tab = open_blank_tab()
  tab.add_gpu()
  tab.set_gpu_drawing(false)
  tab.resize(360, 740)
  tab.visit("/")
  wait(100ms)
  toolbar = tab.bounding_box(css(".toolbar"))
  expect toolbar.x >= 0.0 and toolbar.x + toolbar.width <= 360.0
  expect tab.attribute("Pause", "aria-pressed") == "false"

  tab.click("Help")
  expect tab.is_visible("Send the fish down")
  tab.click("Close")
  expect not tab.is_visible("Send the fish down")
}
