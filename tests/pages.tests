// Checks that README.md and NOTES.md have what they send their reader to. On those pages, whatever
// is in quotes outside of code is the title of a section of README.md.

const readme: Str = embed "../README.md"
const notes: Str = embed "../NOTES.md"

// Returns the titles of README.md's sections, in order.
fn sections() -> List<Text> {
  readme.lines().filter(line => line.starts_with("#")).map(line => "{line.trim_chars("#").trim()}")
}

// Returns what's in quotes. A fence's three backticks open or close code just as one does.
fn references(text: Str) -> List<Text> {
  var found = List<Text>()
  for i, stretch in text.split('`').list() {
    if i % 2 == 1 { continue }
    for j, words in stretch.split('"').list() {
      if j % 2 == 1 { found.push(words) }
    }
  }

  found
}

test "the fine print comes after the everyday advice" {
  titles = sections()
  advice = titles.find("Everyday advice") else panic("there's no everyday advice")
  expect titles[advice..].has(each("The fine print", "Picking"))
}

test "every section that a page names is there" {
  named = references(readme) + references(notes)
  expect not named.is_empty()
  expect named.filter(title => not sections().has(title)) == []
}

// Otherwise the test above couldn't tell that what the rule relies on had gone.
test "a rule in NOTES.md that relies on README.md names the section" {
  rules = notes.lines().filter(line => line.starts_with("- ") or line.get(0)?.is_digit() == true)
  expect rules.filter(rule => rule.contains("README.md") and references(rule).is_empty()) == []
}

test "every rule that NOTES.md gives the number of is there" {
  for rest in notes.split_text("(rule ").list()[1..] {
    (number, _) = rest.cut(')')
    expect notes.contains("\n{number}. ")
  }
}
