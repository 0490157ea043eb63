import test_tabs { BrowserTab, TestColor, css, wait }
import ../helpers { choose, open_game }

with test_tabs

// The color at a point of the scene's frame, in a window where the frame fills the canvas's width.
fn color_in_frame(tab: BrowserTab, x: F64, y: F64) -> TestColor {
  size = tab.bounding_box(css("#shop"))
  scale = size.width / 480.0
  tab.color_at(css("#shop"), x * scale, y * scale + (size.height - 440.0 * scale) * 0.47)
}

fn shows_pepper_in_front(tab: BrowserTab) -> Bool {
  color = color_in_frame(tab, 224.0, 200.0)
  color.g > color.r
}

test "the cone turns to show the side before the one at the knife" {
  tab = open_game()
  tab.resize(1280, 800)
  wait(1s)
  expect not shows_pepper_in_front(tab)

  // Only side B has pepper on the outside of its second ring.
  tab.click("Turn to C")
  wait(2s)
  expect shows_pepper_in_front(tab)
  expect tab.name_of(css("#shop")) == "The cook at the spit, with side C at the knife"
}

test "with reduced motion, the cone is in place by the next frame" {
  tab = open_game()
  tab.resize(1280, 800)
  tab.set_frame_rate(60)
  tab.set_reduced_motion(true)
  tab.click("Turn to C")
  wait(50ms)
  expect shows_pepper_in_front(tab)
}

test "a game that comes back has its cone in place by the first frame" {
  set_time_limit(120s)
  tab = open_game()
  tab.resize(1280, 800)
  tab.click("Turn to C")
  if each(true, false) {
    tab.reload()
  } else {
    choose(tab, "2. The far side")
    wait(2s)
    tab.set_frame_rate(60)
    choose(tab, "1. First cut")
  }

  wait(50ms)
  expect shows_pepper_in_front(tab)
}
