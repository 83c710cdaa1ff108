// A style can change the light where no claim or canvas pixel sees it, so this reads the styles.

const sources = embed "../src/"
const page_styles: [u8] = embed "../style.css"

const light_properties: List<Text> = [
  "opacity", "filter", "visibility", "mix-blend-mode", "animation", "transition",
]

// The selector of each rule that sets one of those properties, or one such as `animation-name`.
fn light_selectors(sheet: Str) -> List<Text> {
  var found = List<Text>()
  for rule in sheet.split('}') {
    (head, some(body)) = rule.cut_last('{') else continue
    if light_properties.any(property => body.contains(property)) {
      found.push((head.trim().lines().last() else panic("a rule has a selector")).trim())
    }
  }

  found
}

expect light_selectors(`b { color: red } .loose canvas { opacity: 0.2 }`) == [".loose canvas"]

// Before adding to this list, be sure that the rule covers only a small area, and can't repeat.
// To dim a picture, give the Scene a level of light for it, and draw that on the canvas.
test "only plates and labels are dimmed or animated by a style" {
  var selectors = light_selectors(page_styles.utf8_lossy())
  for (name, bytes) in sources {
    if name.ends_with(".css") { selectors.append(light_selectors(bytes.utf8_lossy())) }
    if name.ends_with(".stet") {
      expect not light_properties.any(property => bytes.contains("style.{property}"))
    }
  }

  expect selectors
    == [".plate", ".lost + .plate", ".noise", ".noise.lost", `@keyframes appear { from`]
}

test "no style's animation repeats forever" {
  expect not page_styles.contains("infinite")
  for (name, bytes) in sources {
    expect not (name.ends_with(".css") and bytes.contains("infinite"))
  }
}

const floor_styles: [u8] = embed "floor.css"

// A page test can't turn on forced colors, which would wipe the backgrounds that make up a bar.
test "a shake bar keeps its colors in a high-contrast theme" {
  expect floor_styles.utf8_lossy().split('}').list().any(rule => {
    rule.contains(`.shake {`) and rule.contains("forced-color-adjust: none")
  })
}
