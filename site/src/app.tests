// Starting the page, and keeping it going. The rest of its tests are in page_tests, by subject.
import test_tabs { css, open_tab, wait }
import ./testing/picture { count_near, draw_frame, is_moth }
import ./testing/tabs { open_page }

with test_tabs

test "the page opens on a hunt, and a new web is empty" {
  set_time_limit(480s)
  tab = open_page()
  draw_frame(tab)
  expect count_near(tab, vec2(380, 190), 3, is_moth) > 20

  tab.click("New web")
  wait(100ms)
  draw_frame(tab)
  expect count_near(tab, vec2(380, 190), 3, is_moth) == 0
}

test "the hunt goes on after the GPU has been lost and found" {
  set_time_limit(480s)
  tab = open_page()
  tab.set_frame_rate(20)
  wait(2s)
  before = tab.texts(css(".news"))[0]
  tab.lose_gpu(missing_for: 1s)
  wait(5s)
  draw_frame(tab)
  expect count_near(tab, vec2(380, 190), 3, is_moth) > 10
  expect tab.has_text(css(".news"), "have hold of the moth") and not tab.is_visible(before)
}

test "a browser without a GPU is told why there's no picture" {
  tab = open_tab("/")
  wait(100ms)
  expect tab.is_visible("This page needs WebGPU.")
}
