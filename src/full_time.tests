import ./model { Place }
import ./report
import ./scene { Bounds, Scene, Shape }
import ./schedule { Spores, TurnSeconds }
import ./sheets
import ./spore { Spore }
import ./window

// A pane is ruled out first, since the player can't work out its changing color.
fn is_jewel(shape: Shape) -> Bool {
  not shape.is_named("pane") and (shape.get("fill", 0) else "") is "#9c0a2c" | "#d47400"
}

fn middle_of(bounds: Bounds) -> Place {
  Place { x: (bounds.left + bounds.right) / 2, y: (bounds.top + bounds.bottom) / 2 }
}

// Returns the jewels whose middles have nothing solid in front of them.
fn jewels_on_show(picture: Scene) -> List<Shape> {
  var found = List<(Shape, Place)>()
  for shape in picture.shapes {
    if not shape.is_named("pane") and sheets.is_solid(shape, "fill") {
      Bounds { left, top, right, bottom } = shape.bounds(0)
      found.retain(((_, middle)) => not (left <= middle.x <= right and top <= middle.y <= bottom))
    }

    if is_jewel(shape) { found.push((shape, middle_of(shape.bounds(0)))) }
  }

  found.map(((jewel, _)) => jewel)
}

fn expect_jewels_to_shine_for_the_winner(spores: Spores, turn_seconds: TurnSeconds? = none) {
  picture = Scene(window.draw(spores, 1, turn_seconds))
  shine = picture.named("full-time")

  // Each jewel that can be seen is covered by a shining one, in a halo. No other gives any light.
  expect picture.shapes.count(shape => is_jewel(shape)) == 44
  jewels = jewels_on_show(picture)
  (faces, halos) =
    (shine.filter(one => one.tag() == "path"), shine.filter(one => one.tag() != "path"))
  expect faces.map(face => face.bounds(0)) == jewels.map(jewel => jewel.bounds(0))
  expect halos.size == jewels.size and jewels.size == 39
  for i, halo in halos {
    expect model.apart(halo.center(0), middle_of(jewels[i].bounds(0))) < 1
  }

  first = picture.shapes.find_where(shape => shape.is_named("full-time")) else panic("no shine")
  expect picture.shapes[first..].all(shape => not is_jewel(shape))

  verdict = report.write(spores, turn_seconds)
  for team in Team.all {
    expect shine.any(shape => picture.team_of(shape, "fill") == team)
      == (verdict.contains("\n{team.name} wins ") or verdict.contains("\ndraw "))
  }

  whistle = model.starts(spores, turn_seconds)[spores.size]
  for shape in shine {
    expect [0.0, whistle / 2, whistle - 1e-6].all(seconds => shape.strength("fill", seconds) == 0)
    expect [0.21, 1.99].all(seconds => shape.strength("fill", whistle + seconds) == 1)
    expect 0 < shape.strength("fill", whistle + 2.999) < 0.01
  }
}

test "at full time every jewel that can be seen shines, in the color that the report says won" (
  first: Spore,
  others: Spores,
) {
  set_time_limit(120s)
  expect_jewels_to_shine_for_the_winner([first] + others.first_items(8))
}

test "the jewels shine for a win by either color, and for a draw" {
  (ruby, amber) = (Spore { x: 90_000, y: 20_000 }, Spore { x: 20_000, y: 10_000 })
  expect_jewels_to_shine_for_the_winner([each(ruby, amber), each(ruby, amber)])
}

test "the jewels shine for the winner after a turn that hurries, and after one that rests" {
  expect_jewels_to_shine_for_the_winner(copy model.nine_spores()[..2], each(10, 60))
}

test "no halo shows along the scoreboard's lower edge" {
  picture = Scene(window.draw([Spore { x: 20_000, y: 10_000 }, Spore { x: 11_000, y: 34_000 }], 1))
  for halo in picture.named("full-time").filter(shape => shape.tag() == "circle") {
    center = halo.center(45)
    expect center.y > 0 or (center.x - 52_500).abs() > 20_000 + halo.number("r", 45)
  }
}

test "a window of one spore has no full time" (spore: Spore) {
  expect not window.draw([spore], 1).contains("full-time")
}
