import test_tabs { becomes_true, css, open_tab, wait }
import ./steps { drawn, hold, settle }

with test_tabs

test "a new cloud swells bare, and then a needle sews its lining" {
  tab = open_tab("/")
  hold(tab, [(300, 200), (900, 200)])
  tab.pointer_up()
  wait(200ms)
  expect drawn(tab, "lining").map(it => it.is_empty())[..5] == [false, false, false, false, true]

  expect becomes_true(2s, () => tab.count(css(".needle")) == 1)
  begun = drawn(tab, "lining")[4]
  settle()
  finished = drawn(tab, "lining")[4]
  expect finished.starts_with(begun) and 0 < begun.size < finished.size
  expect tab.count(css(".needle")) == 0
}

test "Undo while a cloud is swelling takes it away at once" {
  tab = open_tab("/")
  outlines = drawn(tab, "outline")
  hold(tab, [(300, 200), (900, 200)])
  tab.pointer_up()
  wait(200ms)
  tab.click("Undo")
  expect drawn(tab, "outline") == outlines
  settle()
  expect drawn(tab, "outline") == outlines
}

test "for someone who prefers less motion, a cloud arrives finished" {
  tab = open_tab("/")
  tab.set_reduced_motion(true)
  hold(tab, [(300, 200), (900, 200)])
  tab.pointer_up()
  expect tab.count(css(".lining[d^=M]")) == 5
}

test "rubbing out shows at once, even while another cloud is swelling" {
  tab = open_tab("/")
  hold(tab, [(300, 200), (900, 200)])
  tab.pointer_up()
  largest = drawn(tab, "outline")[0]
  tab.press("r")
  hold(tab, [(2500, 1400)])
  expect not drawn(tab, "outline").has(largest)
}
