import test_tabs { BrowserTab, css }
import ../helpers { choose, open_game }

with test_tabs

// The ingredient that a picture on the first ticket shows, judged by its hue.
fn pictured(tab: BrowserTab, row: Int) -> Str {
  color = tab.color_at(css(".ticket:first-child li:nth-child({row}) canvas"), 8.0, 16.0)
  if color.g > color.r { "pepper" } else if color.b > color.g + 10 { "onion" } else { "meat" }
}

test "a ticket's pictures match its words, and follow a change of level" {
  tab = open_game()
  expect [pictured(tab, 1), pictured(tab, 2)] == ["meat", "pepper"]
  choose(tab, "3. Trimmings")
  expect [pictured(tab, 1), pictured(tab, 2), pictured(tab, 3)] == ["onion", "pepper", "meat"]
}
