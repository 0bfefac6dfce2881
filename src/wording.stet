// Decides when two texts say the same thing.
import sha256
import unicode

// Only a fingerprint of each text is remembered, since a winter's mail is large.
pub type Fingerprint = [u8; 16]

pub fn fingerprint(content: [u8]) -> Fingerprint { shortened(sha256.sha256(content)) }

fn shortened(hash: [u8; 32]) -> Fingerprint {
  var start: Fingerprint = [0; 16]
  for at in 0..start.size { start[at] = hash[at] }
  start
}

const link_ends = ascii_set(`)]>"|`)

// A link's path often has a tracking code that's new in each issue, so only its site counts.
fn without_link_paths(word: Str) -> Text {
  var kept = "", rest = word, had_path = false
  loop {
    (scheme, some(after)) = rest.cut_text("://") else break
    link = after[..after.find_in(link_ends) else after.size]
    site = link.cut('/').0.cut('?').0
    kept.add("{scheme}://{site}")
    had_path = site.size < link.size
    rest = after[link.size..]
  }

  // Mere punctuation goes with the path, as it has in the fingerprints that ledgers hold.
  if had_path and shape(rest).is_empty() { kept } else { kept + rest }
}

// Returns what a text says, whatever its case, its line breaks and the paths of its links.
pub fn of(text: Str) -> Text {
  unicode.lower(text).words().map(word => without_link_paths(word)).join(" ")
}

// Returns a text's words, whatever their case and punctuation. A word such as "re-opened" counts
// both whole and in its parts, but the "s" of "Mayo's" isn't one.
pub fn words(text: Str) -> List<Text> {
  unicode.fold_full(text).words().list().flat_map(word => {
    stem = word.trim_chars("'").trim_suffix("'s")
    parts_of(stem) + parts_of(parts_of(word).join(""))
  })
}

// Returns a word's runs of letters and digits.
fn parts_of(word: Str) -> List<Text> {
  var spaced = ""
  for char in word.chars {
    spaced.push_char(if unicode.is_letter(char) or unicode.is_digit(char) { char } else { ' ' })
  }

  spaced.words().map(part => copy part)
}

// Puts a space before each word, so that "road" is found in "Roads:" and not in "abroad".
pub fn searchable(text: Str) -> Text {
  var words = "", is_in_word = false
  for char in unicode.fold_full(text).chars {
    is_word_char = unicode.is_letter(char) or unicode.is_digit(char)
    if is_word_char and not is_in_word { words.push(' ') }
    if is_word_char { words.push_char(char) }
    is_in_word = is_word_char
  }

  words
}

// An entry in the reader's settings is some whole words to look for.
pub type Entry = Text where searchable(it) != "", "needs a letter or a digit"

// Returns the fingerprint of what some texts say, and then of that with one more ending each time.
pub fn with_each_ending(texts: [Text], endings: [Text]) -> List<Fingerprint> {
  var hash = sha256.Sha256.new()
  hash.add(of(texts.join(" ")))
  var fingerprints: List<Fingerprint> = [shortened(hash.digest())]
  for ending in endings {
    hash.add(" {of(ending)}")
    fingerprints.push(shortened(hash.digest()))
  }

  fingerprints
}

// Returns a wording's letters, with a # for each number. It's the same for two texts that only
// differ in their numbers, including the sign and the decimal places.
pub fn shape(wording: Str) -> Text {
  var letters = ""
  for char in wording.chars {
    if unicode.is_letter(char) {
      letters.push_char(char)
    } else if unicode.is_digit(char) and not letters.ends_with("#") {
      letters.push('#')
    }
  }

  letters
}

// The digits in a link's path don't count.
pub fn has_number(text: Str) -> Bool { shape(of(text)).has('#') }

// Returns just a text's letters, in lower case.
pub fn letters_of(text: Str) -> Text { shape(of(text)).replace("#", "") }

expect of("The  Ferry\nSTOPS") == "the ferry stops"

expect of("See <https://t.example/c/81?u=2> or http://t.example?id=9 now")
  == "see <https://t.example or http://t.example now"

expect with_each_ending(["A", "b"], ["C\nd", "e"])
  == ["a b", "a b c d", "a b c d e"].map(said => fingerprint(said))

expect Set.of(words("MAYO's ice-road: 'shut' -- 72!"))
  == Set.of<Text>(["mayo", "mayos", "ice", "road", "iceroad", "shut", "72"])

expect of("Low: -30") != of("Low: 30") and of("1.5 km") != of("15 km")
expect shape(of(each("Low: -30.5 °C", "Low: 4 °C", "Low: 1,000°C", "Low: ٣ °C"))) == "low#c"
expect shape(of("© 2027 Times")) != shape(of("Times"))
