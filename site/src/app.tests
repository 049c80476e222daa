import test_tabs { open_tab }

with test_tabs

test "a key that's held down switches only once" {
  (key, switch) = each(("p", "Pause"), ("f", "Fast forward"))
  tab = open_tab("/")
  for state in ["true", "false"] {
    tab.key_down(key)
    for _ in 0..3 {
      tab.key_repeat(key)
      expect tab.attribute(switch, "aria-pressed") == state
    }

    tab.key_up(key)
  }
}
