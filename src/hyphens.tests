// Which hyphen an edit takes. The first tests make every deletion from four words, with each thing
// that can stand between them.
import ./letter { Letter }
import ./speaking { editor_after, text_after }

const words: List<Text> = ["café", "U.S.", "42", "zebra"]

// `joints[at]` comes before `words[at]`, and the last one closes the line.
fn line_of(kept: [Text], joints: [Text]) -> Text {
  "Go" + List.filled_by(kept.size, at => joints[at] + kept[at]).join("") + joints[kept.size]
}

fn all_joints(kinds: [Text], end: Str) -> List<List<Text>> {
  kinds.flat_map(a => kinds.flat_map(b => kinds.map(c => List<Text>() + [" ", a, b, c, end])))
}

test "what's left is joined by a hyphen just if the deleted words had one on each side" {
  set_time_limit(120s)
  for joints in all_joints(["-", " "], each("", " now", ", now", "?", "\nTom")) {
    text = line_of(words, joints)
    for first in 0..words.size {
      for end in first + 1..=words.size {
        // What's left of the line end is always kept.
        joint = if end == words.size or joints[first] == "-" { joints[end] } else { " " }
        expected =
          line_of(words[..first] + words[end..], joints[..first] + [joint] + joints[end + 1..])
        said = "delete {words[first..end].join(" ")}"
        expect (text, said, text_after(text, said)) == (text, said, expected)
      }
    }
  }
}

test "dashes, and hyphens with a space beside them, stay" {
  set_time_limit(120s)
  for joints in all_joints(["-", "—", "--", " - ", "- ", " -", "-\n"], " now") {
    text = line_of(words, joints)
    for at, word in words {
      taken = if joints[at] == "-" or joints[at + 1] == "-" { 1 } else { 0 }
      edited = text_after(text, "delete {word}")
      expect (text, word, edited.count("-"), edited.count("—"))
        == (text, word, text.count("-") - taken, text.count("—"))
    }
  }
}

test "a hyphen that he names is the one that goes" {
  said = each("delete in hyphen", "delete hyphen in")
  expect text_after("My mother-in-law", said) == "My mother-law"
}

test "a replacement keeps its hyphens" {
  expect text_after("A well-known man", "change well to little") == "A little-known man"
}

test "half of a hyphenated word takes its hyphen, and a scratch brings that back" {
  expect text_after("A well-known man", "delete well") == "A known man"
  text = "Well-known men came for a follow-up with my mother-in-law."
  said = "delete well|delete up|delete in"
  expect text_after(text, said) == "Known men came for a follow with my mother-law."
  expect editor_after(text, said + "|scratch that".repeat(3)).letter == Letter.new(text)
}
