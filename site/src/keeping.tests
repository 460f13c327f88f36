import json
import test_tabs { BrowserTab, css, wait }
import ./puff { Puff }
import ./sheet { Point }
import ./steps { hold, open_with, stored_form, sun_place }

with test_tabs

const noon = Point(2400, 400)

fn says_changed(tab: BrowserTab) -> Bool {
  tab.texts(css(".toast")).any(it => it.contains("picture was changed in another tab"))
}

fn puff_count(tab: BrowserTab) -> Int { steps.numbers_in(tab.texts(css(".tally li"))[1])[0] }

test "a drag in a tab that missed a new cloud is dropped, and then works" {
  both: List<Puff> = [Puff(1000, 1500, 200), Puff(3500, 1500, 200)]
  tab = open_with(both[..1], noon)
  tab.store(:local, "picture", stored_form(both, noon), is_heard: false)
  hold(tab, [(2400, 400), (2600, 400)])
  tab.pointer_up()
  expect tab.stored(:local, "picture") == stored_form(both, noon)
  expect says_changed(tab) and tab.is_disabled("Undo")
  expect puff_count(tab) == 2 and sun_place(tab) == [2400, 400]

  hold(tab, [(2400, 400), (2600, 400)])
  tab.pointer_up()
  expect tab.stored(:local, "picture") == stored_form(both, Point(2600, 400))
}
