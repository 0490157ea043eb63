import ./kept { kept_on_level_one }

test "a tab goes by its own copy only if the shared one is missing or a stand-in" {
  (own, other) = (kept_on_level_one("B C"), kept_on_level_one("E"))
  stand_in = KeptGame { ..other, is_helped: true, is_stand_in: true }
  expect Copies { shared: :saved(other), own }.latest() == other
  expect Copies { shared: :unreadable, own }.latest() is none
  expect Copies { shared: :missing, own }.latest() == own
  expect Copies { shared: :saved(stand_in), own }.latest() == KeptGame { ..own, is_helped: true }
  for finished in [some(kept_on_level_one("C/ E/")), none] {
    expect Copies { shared: :saved(stand_in), own: finished }.latest() == stand_in
  }
}
