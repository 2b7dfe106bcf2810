// How an English word sounds, as nearly as its spelling tells.
import unicode

// Words that sound alike in ways that the rules miss. Each is sounded as the first of its group.
const irregular_groups = """
  won one 1, too to two 2, three 3, for four 4, five 5, six 6, seven 7, ate eight 8, nine 9, ten 10,
  eleven 11, twelve 12, thirteen 13, fourteen 14, fifteen 15, sixteen 16, seventeen 17, eighteen 18,
  nineteen 19, twenty 20, thirty 30, forty 40, fifty 50, sixty 60, seventy 70, eighty 80, ninety 90,
  zero 0,
  thair their there theyre, ware where wear, bare bear, pare pear, air heir, hi high, bi buy,
  igh i eye aye, yew you ewe, yore your youre, hoos whose whos, hoo who, dew do, shoo shoe,
  threw through thru, no know, nose knows, so sew sow, oh owe, toe tow, doe dough, lone loan,
  groan grown, throne thrown, shone shown, rose rows, road rowed, our hour, flour flower,
  wood would, hole whole, holy wholly, sun son, sum some, nun none, dun done, kum come,
  brake break, grate great, stake steak, herd heard, urn earn, bred bread, wether weather whether,
  sweet suite, kee key quay, cue queue, gest guest guessed, gilt guilt, billed build, berry bury,
  ile isle aisle, kernel colonel, draft draught, ruff rough, tuff tough, check cheque, ant aunt,
  serial cereal, symbol cymbal, council counsel, profit prophet, compliment complement, worn warn,
  wore war, morning mourning, coarse course, forth fourth, pore pour poor, mussel muscle,
  presence presents, patience patients, prince prints, sense cents scents, jeans genes, jim gym,
  steven stephen, jeff geoff, shawn sean, lee leigh, catherine kathryn, hav have, giv give,
  hite height, ov of
  """

const respellings = Map.of_pairs(irregular_groups.split(',').list().flat_map(group => {
  words = group.words().list()
  words.map(word => ("{word}", "{words[0]}"))
}))

// Letters and the sounds that they make. The first that fits wins, and ^ and $ are the word's ends.
// A, E, I, O and U are the long vowels, W is "aw", Q "ow", Y "oy", R "er", C "ch", S "sh" and T
// "th".
const rules: List<(Text, Text)> = """
  ^kn=n ^gn=n ^pn=n ^wr=r ^ps=s ^rh=r ^= wh=w mb$=m mn$=m ign$=In eign=An aste$=Ast
  tch=C chr=kr sch=sk ch=C sh=S tion=Sn ssion=Sn sion=Sn ph=f th=T ck=k qu=kw q=k x=ks dg=j z=s
  eigh=A aigh=A igh=I aught=Wt ought=Wt ai=A ay=A cei=sE ei=A ee=E ea=E oar=or ore$=or ored$=ord
  oa=O oe=O oh$=O oo=U ew=U ue=U ui=U oi=Y oy=Y au=W aw=W ou=Q ow=Q o$=O u$=U ^y=y
  """.words()
  .map(rule => {
    (letters, some(sounds)) = rule.cut('=') else panic("a rule has no =")
    ("{letters}", "{sounds}")
  })

// Returns a word without what can't be heard: its case, its accents and its apostrophes.
pub fn spelling(word: Str) -> Text {
  var plain = ""
  for char in unicode.nfd(unicode.lower(word)).chars {
    if char is not '\'' | '’' | '\u{300}'..='\u{36f}' { plain.push_char(char) }
  }

  if plain.is_empty() { word } else { plain }
}

// Returns a code that words share if they sound the same. It takes a `spelling`.
pub fn key(word: Str) -> Text {
  respelled: Text = respellings.get(word) else word
  if not respelled.bytes.all(byte => byte.is_letter()) { return respelled }

  letters = "^{respelled}$"
  var sounds = "", at = 0
  while at < letters.size - 1 {
    follows_vowel = letters[..at].bytes.any(letter => letter != 'y' and is_vowel(letter))
    (used, sound) = next_sound(letters[at..], follows_vowel)
    sounds.add(sound)
    at += used
  }

  if sounds.is_empty() { respelled } else { sounds }
}

// Returns how many letters at the start of `rest` make one sound, and that sound.
fn next_sound(rest: Str, follows_vowel: Bool) -> (Size, Text) {
  if rules.first_where(rule => rest.starts_with(rule.0)) is some(rule) {
    return (rule.0.size, rule.1)
  }

  if ending(rest, follows_vowel) is some(sound) { return (rest.size, sound) }

  sound: Text = match rest.bytes {
    [letter, next, ..] if letter == next => ""
    ['i', 'e', ..] => return (2, "E")
    ['e' | 'i' | 'u', 'r', next, ..] if next != 'r' and not has_silent_e(rest) => return (2, "R")
    ['s', 'c', 'e' | 'i', ..] => ""
    ['c', 'e' | 'i' | 'y', ..] => "s"
    ['c', ..] => "k"
    ['g', 'e', '$'] => "j"
    ['h', next, ..] if not is_vowel(next) => ""
    ['y', ..] => if has_silent_e(rest) { "I" } else { "i" }
    else => if has_silent_e(rest) { rest[..1].upper_ascii() } else { rest[..1] }
  }

  (1, sound)
}

// The end of a word sounds weaker when there's a syllable before it.
table ending(letters: Str, follows_vowel: Bool) -> Str? {
  "e$"                           | true  => ""
  "e$"                           | false => "E"
  "es$"                          | true  => "s"
  "ed$"                          | true  => "d"
  "ssed$"                        | true  => "st"
  "y$" or "ie$" or "i$" or "ey$" | true  => "E"
  "y$" or "ie$" or "i$" or "ye$" | false => "I"
  "ies$"                         | true  => "Es"
  "ies$"                         | false => "Is"
  "ied$" or "yed$"               | false => "Id"
  "ey$"                          | false => "A"
  "ar$" or "or$"                 | true  => "R"
  "ary$"                         | true  => "RE"
  "al$" or "el$" or "ol$"        | true  => "l"
  _                              | _     => none
}

// As in "made", where the e makes the a long.
fn has_silent_e(rest: Str) -> Bool {
  rest.size > 2
    and is_vowel(rest[0])
    and not is_vowel(rest[1])
    and rest[2..] is "e$" | "es$" | "ed$"
}

fn is_vowel(letter: u8) -> Bool { letter is 'a' | 'e' | 'i' | 'o' | 'u' | 'y' }

// Says whether two spellings, or two keys, differ by a slip. Longer ones are allowed two.
pub fn is_near(a: [u8], b: [u8]) -> Bool {
  size = max(a.size, b.size)
  is_within(a, b, if size < 3 { 0 } else if size < 8 { 1 } else { 2 })
}

// A slip adds, drops or replaces a letter, or swaps two.
fn is_within(a: [u8], b: [u8], slips: Size) -> Bool {
  var same = 0
  while same < a.size and same < b.size and a[same] == b[same] { same += 1 }
  (x, y) = (a[same..], b[same..])
  if x.is_empty() or y.is_empty() { return max(x.size, y.size) <= slips }
  if slips == 0 { return false }

  is_swapped = x.get(1) == y[0] and y.get(1) == x[0]
  is_within(x[1..], y[1..], slips - 1)
    or is_within(x[1..], y, slips - 1)
    or is_within(x, y[1..], slips - 1)
    or (is_swapped and is_within(x[2..], y[2..], slips - 1))
}
