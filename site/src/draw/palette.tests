test "a purer heap is always whiter, and bitter salts stain it warmer than chalk does" {
  for salt in 60..100 {
    (less, more) = (F32(salt), F32(salt + 1))
    (chalky, bitter) = (crust_color(100 - less, less, 0), crust_color(0, less, 100 - less))
    expect crust_color(100 - more, more, 0).b > chalky.b
    expect crust_color(0, more, 100 - more).b > bitter.b
    expect bitter.r - bitter.b > chalky.r - chalky.b
  }
}

test "a heap's color doesn't depend on its size" {
  difference = crust_color(40, 300, 60) - crust_color(4_000_000, 30_000_000, 6_000_000)
  expect [difference.r, difference.g, difference.b].all(part => part.abs() < 0.001)
}

test "brine goes from blue through green to pink, and never turns back" {
  var hues = List<Text>()
  for strength in 0..=450 {
    color = brine_color(F32(strength))
    most = max(color.r, max(color.g, color.b))
    hue = if most == color.b { "blue" } else if most == color.g { "green" } else { "pink" }
    if hues.last() != hue { hues.push(hue) }
  }

  expect hues == ["blue", "green", "pink"]
}
