import ./fixtures { characters_for, heading }

test "a long title is shortened to 32 whole characters" (picks: List<u8>) {
  all = characters_for(picks + List.filled(33, u8(picks.size % 256)))
  expect heading(1, all.join("")).content.title() == "{all[..32].join("")}…"
}
