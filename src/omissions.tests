const entries: List<Entry> = ["photo by", "read more"]

test "a line is named if it starts with an entry's whole words, in any case and punctuation" {
  named = each("(Photo by Ann Lee)", "Photo: by Cy.", "- PHOTO-BY", "READ MORE: https://t.example")
  expect is_named(named, entries) and is_named(named, [" Photo, by!", "Read more..."])
  expect not is_named(named, [])

  other = each("A photo by Ann won", "Photo bylaw talks", "Photoby", "Photo", "1. Read more", "*")
  expect not is_named(other, entries)
  expect is_named("CAFÉ 2.", ["café 2"]) and not is_named("Café 25", ["café 2"])
}
