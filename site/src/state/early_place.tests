import test_tabs { open_blank_tab, open_tab, wait }
import ../helpers { friends_in_row, open_mound, title }

with test_tabs

test "each release's place outranks the one before, whose text is never changed" {
  set_time_limit(120s)
  (first_text, second_text) =
    (`{"last_open":"equal-night","mounds":{}}`, `{"last_open":"long-day"}`)
  tab = open_blank_tab()
  tab.store(:local, "midwinter", first_text)
  tab.visit("/")
  expect title(tab) == "Equal Night"
  tab.store(:unsent, "midwinter-place", second_text, is_heard: false)
  tab.visit("/")
  expect title(tab) == "The Long Day"
  open_mound(tab, 4)
  tab.visit("/")
  expect title(tab) == "The Mire"
  expect tab.stored(:local, "midwinter") == first_text
  expect tab.stored(:unsent, "midwinter-place") == second_text
}

test "progress that arrives before any puzzle is chosen opens on its own last mound" {
  set_time_limit(120s)
  tab = open_tab("/")
  tab.store(:unsent, "midwinter", `{"last_open":"equal-night","mounds":{}}`)
  tab.reload()
  expect title(tab) == "Equal Night"
}

test "the place that an earlier release saved is read, even if it comes back after a kill" {
  set_time_limit(120s)
  tab = open_tab("/")
  tab.store(
    :unsent,
    "midwinter-place",
    `{"last_open":"equal-night","friend":"gift-600-900-800-900"}`,
  )
  wait(100ms)
  expect title(tab) == "Equal Night" and friends_in_row(tab) == 1
  tab.visit("/")
  expect title(tab) == "Equal Night" and friends_in_row(tab) == 1
  open_mound(tab, 3)
  tab.visit("/")
  expect title(tab) == "The Long Day" and friends_in_row(tab) == 1
}
