// Changing a built street's par, and what that does to its stars and its links.
import test_tabs { BrowserTab, css }
import ./helpers { copied_address, open_game, open_link, score }

with test_tabs

// A copy of Puddle Lane after the quick run, as it was saved and sent while par still cleared
// stars.
const old_shelf = [
  `{"streets":[{"id":1,"layout":{"name":"Puddle Lane","hour":"morning","course":{"width":3600,`,
  `"supply":1090,"pump_x":3250,"garage_width":950,"garage_height":500,"par":15,"duck_x":1800,`,
  `"duck_height":690,"pipes":[{"from":0,"x":2350,"depth":320,"loss":90,"end":{"hole":"open"}},`,
  `{"from":0,"x":1800,"depth":320,"loss":40,"end":{"hole":"open"}},`,
  `{"from":1,"x":1250,"depth":320,"loss":50,"end":{"hole":"open"}},`,
  `{"from":2,"x":700,"depth":320,"loss":70,"end":{"hole":"open"}}],"obstacles":[],"start":3}},`,
  `"best":{"ticks":1528,"has_duck":true},"run":{"holds":[{"keys":14,"ticks":96},`,
  `{"keys":8,"ticks":300},{"keys":14,"ticks":96},{"keys":8,"ticks":300},{"keys":14,"ticks":96},`,
  `{"keys":8,"ticks":300},{"keys":14,"ticks":96},{"keys":8,"ticks":244}]}}],"next_id":2}`,
].join("")

const old_link = [
  "/#ggdkPraBt3CoAtt9h_EYYA4ZLAEIGGAOGSwBCBhgDhksAQgYYA4Y9AiD3zAMmqDES1B1ZGRsZSBMYW5lwBD9i7Ib3SWv",
  "JvErC0rFV_RhPm3ig7rvmPtgGbIMGbYDpAW4FSQfn2AunIutAMGN5cCXFxlAARhaGS4JAMGN5cCXFxlAARgoGQgHAcGN5cCX",
  "FxlAARgyGeIEAsGN5cCXFxlAARhGGbwCGfQBGbICAw8ZCAcZQgQZEA4",
].join("")

// The workshop's stars and best time, and whether Copy link is on.
fn standing(tab: BrowserTab) -> (Int, Text, Bool) {
  (stars, best) = score(tab)
  (stars, best, tab.is_enabled("Copy link"))
}

fn edit_from_list(tab: BrowserTab) {
  tab.click("Streets")
  tab.click("Edit Puddle Lane")
}

test "a street and a link from an earlier version still work" {
  tab = open_game()
  tab.store(:local, "streets", old_shelf)
  edit_from_list(tab)
  expect standing(tab) == (3, "Best 12.8 s", true) and copied_address(tab) == old_link

  friend = open_link(old_link)
  friend.click("Workshop")
  expect standing(friend) == (0, "Not parked yet", true)
}
