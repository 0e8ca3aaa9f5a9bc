import random
import test_tabs { BrowserTab, css, wait }
import ./page_helpers {
  Pointer, click_slowly, is_in_view, meter, middle_of, open_sized, press_at, reading, show_ways,
}

with test_tabs

const back = "Back to the moor"

fn scrolled(tab: BrowserTab) -> F64 { -tab.bounding_box(css("body")).y }

// Turns the wheel until the target's foot is this far down the window, or the page ends.
fn scroll_until(tab: BrowserTab, target: Str, foot: Int) {
  tab.hover(target)
  box = tab.bounding_box(target)
  tab.scroll_by(target, 0.0, (box.y + box.height - F64(foot)).ceil())
  wait(1s)
}

// Presses one place in the window, however the page moves under it.
fn press(tab: BrowserTab, pointer: Pointer, target: Str, times: Int = 1) {
  place = middle_of(tab, target)
  for _ in 0..times {
    press_at(tab, pointer, place)
    wait(550ms)
  }

  wait(1s)
}

fn is_close_look_in_view(tab: BrowserTab, height: Int) -> Bool {
  [css(".close-look"), "Hint on this cable", css("#asked-ways [aria-expanded]")].all(part => {
    is_in_view(tab, part, F64(height))
  })
}

test "on a phone a tap on a meter goes to its closer look, and one more comes back" {
  set_time_limit(120s)
  tab = open_sized("summit-8", 375, 630)
  taps = each(1, 2)
  press(tab, :finger, meter("A"), times: taps)
  expect tab.texts(css(".close-look"))
    == ["On Monday cable A read 2, which is a single turbine. Your turbines make 0."]
  expect is_close_look_in_view(tab, 630) and is_in_view(tab, back, 630.0)

  press(tab, :finger, back, times: taps)
  expect is_in_view(tab, css(".moor"), 630.0) and tab.texts(css(".meter.chosen .tag")) == ["A"]
  expect tab.count(css(".cable.chosen")) == 1 and tab.is_disabled("Undo")
}

test "a reading at the foot of a phone's window brings its closer look into view" {
  set_time_limit(120s)
  tab = open_sized("summit-8", 375, 630)
  scroll_until(tab, "Monday, cable C: 0 of 8", 630)
  press(tab, :finger, "Monday, cable C: 0 of 8")
  expect tab.has_text(css(".close-look"), "cable C read 8") and is_close_look_in_view(tab, 630)
}

test "at 1366 by 650 a meter's closer look comes into view beside the moor" {
  set_time_limit(120s)
  tab = open_sized("summit-8", 1366, 650)
  press(tab, :mouse, meter("A"))
  expect is_close_look_in_view(tab, 650) and is_in_view(tab, css(".moor"), 650.0)
  expect not tab.is_visible(back)
}

test "at 1280 by 800 a meter's closer look is in view already, and the page doesn't move" {
  set_time_limit(120s)
  tab = open_sized("croft-1", 1280, 800)
  press(tab, :mouse, meter("A"))
  expect is_close_look_in_view(tab, 800) and scrolled(tab) == 0.0
}

// Where the page should be if it has had no reason to move. It can't stay beyond its own end.
fn resting_place(tab: BrowserTab, before: F64, height: Int) -> F64 {
  min(before, tab.bounding_box(css("body")).height - F64(height))
}

test "any meter or reading shows its closer look, moves the page only if it must, and marks nothing" {
  set_time_limit(5m)
  (width, height) = each((320, 500), (740, 340), (820, 1100), (1280, 480), (1280, 760))
  tab = open_sized("summit-8", width, height)
  var rng = random.new(width + height)
  for round, name in ["A", "4", "G", "7", "D", "1"] {
    is_meter = round % 3 < 2
    target = if is_meter { meter(name) } else { reading("Wednesday, cable {name}") }
    pointer = [Pointer.mouse, Pointer.finger][rng.below(2)]
    scroll_until(tab, target, 40 + rng.below(height - 40))
    (before, place) = (scrolled(tab), middle_of(tab, target))
    press_at(tab, pointer, place)
    wait(550ms)
    expect tab.has_text(css(".close-look"), "cable {name} read")
      and is_close_look_in_view(tab, height)

    distance = scrolled(tab) - resting_place(tab, before, height)
    if distance.abs() >= 1.0 {
      (top, foot) = (tab.bounding_box(css(".close-look")), tab.bounding_box("Show the ways"))
      expect top.y + distance < 0.0 or foot.y + foot.height + distance > F64(height)

      // This makes it a double press.
      shown = tab.screen()
      press_at(tab, pointer, place)
      expect tab.screen() == shown
    }

    wait(1s)
    if is_meter and not is_in_view(tab, css(".moor"), F64(height)) and distance >= 1.0 {
      expect is_in_view(tab, back, F64(height))
      press(tab, pointer, back, times: 2)
      expect is_in_view(tab, css(".meter.chosen"), F64(height))
      expect is_in_view(tab, css(".moor"), F64(height))
        or tab.bounding_box(css(".moor")).height > F64(height)
    }

    expect tab.texts(css(".meter.chosen .tag")) == [name] and tab.is_disabled("Undo")
  }
}

test "a closer look that only just fits leaves the page still" {
  set_time_limit(120s)
  tab = open_sized("croft-1", 1280, 800)
  press(tab, :mouse, meter("B"))
  last = tab.bounding_box("Show the ways")
  tab.resize(1280, (last.y + last.height).ceil().to_int() else panic("it's on the page"))
  press(tab, :mouse, meter("A"))
  expect tab.has_text(css(".close-look"), "cable A read") and scrolled(tab) == 0.0
}

test "while the page is still, quick clicks on readings all count" {
  set_time_limit(120s)
  tab = open_sized("croft-1", 1280, 800)
  for name in ["A", "B"] {
    press_at(tab, :mouse, middle_of(tab, reading("Monday, cable {name}")))
  }

  expect tab.texts(css(".meter.chosen .tag")) == ["B"]
}

test "a long list of ways doesn't push the top of its closer look out of view" {
  set_time_limit(120s)
  tab = open_sized("summit-14", 375, 630)
  show_ways(tab, "Thursday, cable 4")
  for step in ["Compare with Wednesday", "Show all"] { click_slowly(tab, step) }
  scroll_until(tab, reading("Wednesday, cable 4"), 630)
  press(tab, :finger, reading("Wednesday, cable 4"))
  expect tab.count(css(".way")) > 8 and is_close_look_in_view(tab, 630)
}

test "the keys go to a closer look and back, and a second press marks nothing" {
  set_time_limit(120s)
  tab = open_sized("summit-8", 375, 630)
  key = each("enter", "space")
  tab.press_in(reading("Tuesday, cable G"), key)
  expect is_close_look_in_view(tab, 630) and tab.is_focused(reading("Tuesday, cable G"))
  tab.press_in(back, key)
  tab.press(key)
  expect is_in_view(tab, css(".moor"), 630.0) and tab.is_focused(css("[aria-selected=true]"))
  expect tab.texts(css(".meter.chosen .tag")) == ["G"] and tab.is_disabled("Undo")
}

test "the button that goes back is in view, even in a window that's too short for the closer look" {
  set_time_limit(120s)
  tab = open_sized("summit-12", 320, 220)
  scroll_until(tab, meter("4"), 200)
  press(tab, :finger, meter("4"))
  expect is_in_view(tab, back, 220.0) and not is_close_look_in_view(tab, 220)
  press(tab, :finger, back)
  expect is_in_view(tab, css(".meter.chosen"), 220.0)
}
