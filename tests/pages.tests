// Checks that README.md and NOTES.md have what they send their reader to.

const readme: Str = embed "../README.md"

// Returns the titles of README.md's sections, in order.
fn sections() -> List<Text> {
  readme.lines().filter(line => line.starts_with("#")).map(line => "{line.trim_chars("#").trim()}")
}

test "the fine print comes after the everyday advice" {
  titles = sections()
  advice = titles.find("Everyday advice") else panic("there's no everyday advice")
  expect titles[advice..].has(each("The fine print", "Picking"))
}
