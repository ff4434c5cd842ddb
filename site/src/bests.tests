import test_tabs { css, open_tab, wait }
import ./helpers { conduct }

// These use the real speakers, since a page that's being unloaded can't call a fake.
with test_tabs

type Leaving = reload | close | open_link | open_link_and_watch

test "however and whenever a performance is left, it can be heard again, and its best is kept" {
  set_time_limit(240s)
  tab = conduct()
  wait(2s)
  tab.press("a")
  wait(1s)
  for button in each<List<Text>>([], ["Pause"], ["Finish"]) { tab.click(button) }
  match Leaving.all[each(0..4)] {
    :reload => tab.reload()
    :close => tab.close()
    :open_link => tab.visit("/#aurora-20")
    :open_link_and_watch => {
      tab.visit("/#aurora-20")
      for button in ["Pieces", "Watch it done"] { tab.click(button) }
      wait(1s)
      tab.click("Finish")
    }
  }

  later = open_tab("/")
  expect later.texts(css(".piece small")) == ["Gentle · best 0:02", "Restless", "Perilous"]
  later.click("Hear your last")
  expect later.texts(css("hgroup > *")) == ["Held, with 1 hole", "Evensong, 0:03"]
  expect later.is_visible("Conduct again")
}

test "a best that was saved in a pause is still new at the end" {
  set_time_limit(120s)
  tab = conduct()
  wait(2s)
  for button in ["Pause", "Finish"] { tab.click(button) }
  expect tab.texts(css(".figures div"))[0] == "Longest unbroken · new best 0:02"
}

test "the last performance is offered only if there is one, and a damaged one says so" {
  tab = open_tab("/")
  tab.resize(320, 568)
  expect not tab.is_visible("Hear your last")
  tab.store(:local, "latest", `"begin-evensong-40"`)
  expect not tab.overflows_horizontally(css("html"))
  tab.click("Hear your last")
  expect tab.has_text(css(".toast"), "can't be read") and tab.is_visible("Begin")
}
