import ./player { attribute, numbers }

test "the border stays inside the window, and off the pitch" {
  for tag in draw().split('<').filter(found => found.starts_with("path")) {
    for pair in attribute(tag, "d").trim_prefix("M").trim_suffix("Z").split(' ') {
      [x, y] = numbers(pair) else panic("not a point")
      beyond_lines = max((x - 52_500).abs() - 52_500, (y - 34_000).abs() - 34_000)
      expect 4500 < beyond_lines < margin
    }
  }
}
