import ./player { attribute, of_class, track }
import ./spore { Spore }
import ./window

fn places_of(kind: Str, spore: Spore) -> List<Text> {
  of_class(window.draw(spore, 1), kind).map(line => attribute(line, "transform"))
}

test "a flash marks a first touch, a puff marks a meeting, and a junction has neither" {
  spore = Spore { x: 30_000, y: 34_000 }
  (flashes, puffs) = (places_of("flash", spore), places_of("puff", spore))
  expect flashes.count(place => place == "translate(43350,34000)") == 1
  expect puffs.count(place => place == "translate(61650,34000)") == 1
  expect not (flashes + puffs).has("translate(52500,24850)")
}

test "trails keep up with the ring, and have left the pitch when the loop ends" (spore: Spore) {
  picture = window.draw(spore, 1)
  wakes = of_class(picture, "wake")
  expect wakes.size == 2
  for wake in wakes {
    expect track(wake, "r") == track(of_class(picture, "ring")[0], "r")
    farthest = F64(max(spore.x, 105_000 - spore.x)).hypot(F64(max(spore.y, 68_000 - spore.y)))
    expect track(wake, "fr").at(1)[0] > farthest + 1000
  }
}
