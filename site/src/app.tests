import test_tabs { BrowserTab, TestColor, css, open_blank_tab, open_tab, wait }

with test_tabs

fn open_sea() -> BrowserTab {
  tab = open_blank_tab()
  tab.add_gpu()
  tab.resize(640, 400)
  tab.visit("/")
  wait(50ms)
  tab
}

fn brightness(color: TestColor) -> Int { color.r + color.g + color.b }

test "the sea falls away into darkness under a bright sky" {
  tab = open_sea()
  levels = [60.0, 100.0, 200.0, 395.0].map(y => brightness(tab.color_at(css("canvas"), 5.0, y)))
  expect levels[0] > levels[1] > levels[2] > levels[3]
  expect levels[0] > 300 and levels[3] < 50
}

test "a browser without WebGPU is told so" {
  tab = open_tab("/")
  wait(50ms)
  expect tab.is_visible("This page needs WebGPU.")
}

// Whether any of a row of pixels, which runs to the right from this one, has a color that's wanted.
fn row_has(tab: BrowserTab, x: F64, y: F64, is_wanted: fn(TestColor) -> Bool) -> Bool {
  any step in 0..24 { is_wanted(tab.color_at(css("canvas"), x + F64(step), y)) }
}

fn is_golden(color: TestColor) -> Bool { color.r > 80 and color.r > color.b }

test "a school of golden fish hangs at its depth" {
  tab = open_sea()
  expect row_has(tab, 228.0, 265.0, is_golden)
  expect not row_has(tab, 228.0, 200.0, is_golden)
}

fn is_black(color: TestColor) -> Bool { brightness(color) < 130 }

test "a line of black-backed birds floats on the surface" {
  tab = open_sea()
  expect row_has(tab, 100.0, 77.0, is_black) and row_has(tab, 500.0, 77.0, is_black)
  expect not row_has(tab, 100.0, 68.0, is_black)
}
