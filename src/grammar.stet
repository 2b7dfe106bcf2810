// Tells commands from prose. It goes by the words alone, and never looks at the letter.
part commands

import ./choices { Action }
import ./dictation
import ./layout { Direction }
import ./numbers
import ./passage
import ./phrase_book { Book }
import ./piece { Piece, pieces_of, texts_of }
import ./search { Name }
import ./splice { Side }
import ./targets { Reading, Target }
import ./units { Relation, Unit }

pub type Command = scratch | redo | order(Order)

// What can be asked for, apart from moving through the history.
pub type Order =
  | dictate(pieces: List<Piece>)
  | act(readings: List<Reading>)
  | pick(number: Int)
  // This closes the help or the phrases, or else drops the choices, or else the selection.
  | cancel
  // This does all of those at once.
  | unselect
  | go_to_edge(Direction)
  | turn_page(Direction)
  | open_help
  | show_phrases
  // This closes the list of phrases too.
  | close_help
  // With no words, the phrase is the text's own.
  | teach(words: List<Text>)
  | forget(words: List<Text>)
  | request(Request)

// What reaches beyond the letter.
pub type Request = save | overwrite | quit | save_and_quit | discard_and_quit

pub fn words_of(utterance: Str) -> List<Text> { utterance.words().map(word => "{word}") }

// A number is a command only while there are choices to pick from. The book says only what the
// words write or find.
pub fn parse(words: [Text], is_choosing: Bool, book: Book) -> Command {
  // Whatever follows "literally" is text, word for word.
  claim if words.size > 1 and words[0].lower_ascii() == "literally" {
    result is :order(:dictate(pieces)) and texts_of(pieces) == words[1..]
  }

  // Otherwise it's a command just if the whole of it fits one, and anything else is dictated.
  claim if not is_literal(words) {
    if fits_a_command(words, is_choosing) {
      result is not :order(:dictate(_))
    } else {
      result is :order(:dictate(pieces)) and pieces == dictation.pieces(words, book)
    }
  }

  // Undoing, saving and quitting happen for their own phrases, and for nothing else.
  claim (result is :scratch) == (not is_literal(words) and is_scratch(whole(words)))
  claim (result is :redo) == (not is_literal(words) and whole(words) == "redo that")
  claim every request: Request {
    (result == :order(:request(request)))
      == (not is_literal(words) and asks_for(whole(words), request))
  }

  // So do teaching and forgetting, and they're of the words that he said.
  claim (result is :order(:teach(_))) == (not is_literal(words) and teaches(words))
  claim (result is :order(:forget(_))) == (not is_literal(words) and forgets(words))
  claim if result is :order(:teach(phrase)) { phrase == words[min(words.size, 3)..] }
  claim if result is :order(:forget(phrase)) { phrase == words[2..] }

  claim if unselects(words) { result is :order(:unselect) }

  // A pick is of the number that he said, and only while there are choices.
  claim if result is :order(:pick(number)) { is_choosing and number_in(words) == number }

  if words.size > 1 and words[0].lower_ascii() == "literally" {
    return :order(:dictate(pieces_of(words[1..], :literal)))
  }

  phrase = lowered(words)
  if phrase == "scratch that" or phrase == "undo that" { return :scratch }
  if phrase == "redo that" { return :redo }
  if fixed_order(phrase) is some(order) { return :order(order) }
  if book_order(words) is some(order) { return :order(order) }
  if is_choosing and answer(words) is some(order) { return :order(order) }

  readings = readings_of(words, book)
  :order(if readings.is_empty() { :dictate(dictation.pieces(words, book)) } else { :act(readings) })
}

fn lowered(words: [Text]) -> Text { words.join(" ").lower_ascii() }

table fixed_order(phrase: Str) -> Order? {
  "select all"                                 => :act([Reading { target: :everything, action: :select }])
  "cancel that"                                => :cancel
  "unselect that"                              => :unselect
  "go to top" or "go to the top"               => :go_to_edge(:backward)
  "go to start" or "go to the start"           => :go_to_edge(:backward)
  "go to beginning" or "go to the beginning"   => :go_to_edge(:backward)
  "go to bottom" or "go to the bottom"         => :go_to_edge(:forward)
  "go to end" or "go to the end"               => :go_to_edge(:forward)
  "page up" or "scroll up" or "previous page"  => :turn_page(:backward)
  "page down" or "scroll down" or "next page"  => :turn_page(:forward)
  "help" or "show help" or "what can i say"    => :open_help
  "show phrases"                               => :show_phrases
  "close help"                                 => :close_help
  "save" or "save letter" or "save the letter" => :request(:save)
  "save file" or "save document"               => :request(:save)
  "save anyway"                                => :request(:overwrite)
  "quit editor" or "close editor" or "exit editor" => :request(:quit)
  "save and quit" or "save and close" or "save and exit" => :request(:save_and_quit)
  "quit without saving"                        => :request(:discard_and_quit)
  else                                         => none
}

fn book_order(words: [Text]) -> Order? {
  if lowered(words) == "teach that" { return :teach([]) }
  if words.size > 3 and lowered(words[..3]) == "teach that as" { return :teach(words[3..]) }
  if words.size > 2 and lowered(words[..2]) == "forget phrase" { return :forget(words[2..]) }
  none
}

fn answer(words: [Text]) -> Order? {
  if lowered(words) is "cancel" | "never mind" { return :cancel }
  has_verb = lowered(words.first_items(1)) is "choose" | "pick" | "number"
  :pick(try numbers.parse(if has_verb { words[1..] } else { words }))
}

// Returns every way in which all of the words fit a command that has a target.
fn readings_of(words: [Text], book: Book) -> List<Reading> {
  claim (result.size > 0) == has_target(words)

  if words.size < 2 { return [] }
  rest = words[1..]
  match words[0].lower_ascii() {
    "select" => acting_on(rest, :select, book)
    "delete" => acting_on(rest, :replace([]), book)
    "change" => replacements(rest, "to", book)
    "replace" => replacements(rest, "with", book)
    "capitalize" | "capitalise" => acting_on(rest, :recase(:title), book)
    "uppercase" => acting_on(rest, :recase(:upper), book)
    "lowercase" => acting_on(rest, :recase(:lower), book)
    "go" | "move" => moves(rest, book)
    "insert" => moves(rest, book) + insertions(rest, book)
    else => []
  }
}

fn moves(words: [Text], book: Book) -> List<Reading> {
  claim (result.size > 0) == names_a_side(words)

  side = Side.from_name(words[0].lower_ascii()) else return []
  if words.size == 1 { [] } else { acting_on(words[1..], :go(side), book) }
}

fn insertions(words: [Text], book: Book) -> List<Reading> {
  claim (result.size > 0) == (divides(words, "before") or divides(words, "after"))

  Side.all.flat_map(side => dividers(words, [side.name]).flat_map(at => {
    acting_on(words[at + 1..], :insert(side, dictation.pieces(words[..at], book)), book)
  }))
}

fn replacements(words: [Text], divider: Str, book: Book) -> List<Reading> {
  claim (result.size > 0) == divides(words, divider)

  dividers(words, [divider]).flat_map(at => {
    action: Action = :replace(dictation.pieces(words[at + 1..], book))
    acting_on(words[..at], action, book) + acting_on_all(words[..at], action, book)
  })
}

// Only words and marks can follow "all".
fn acting_on_all(words: [Text], action: Action, book: Book) -> List<Reading> {
  if words.size < 2 or words[0].lower_ascii() != "all" { return [] }
  targets_named(words[1..], book).filter_map(target => {
    :phrase(name) = target else return none
    Reading { target: :all(name), action }
  })
}

// Returns where one of `names` has words on both sides of it.
fn dividers(words: [Text], names: [Str]) -> List<Int> {
  claim every at in result {
    1 <= at < words.size - 1 and names.has(words[at].lower_ascii())
  }

  claim every at in 1..words.size - 1 {
    if names.has(words[at].lower_ascii()) { result.has(at) }
  }

  var positions = List<Int>()
  for at in 1..words.size - 1 {
    if names.has(words[at].lower_ascii()) { positions.push(at) }
  }

  positions
}

fn acting_on(words: [Text], action: Action, book: Book) -> List<Reading> {
  claim result.size > 0

  // Few letters lack the word "that", and "delete that" would be useless if they all competed. But
  // "change that to which" may well mean the word.
  named: List<Target> = if lowered(words) != "that" {
    targets_named(words, book)
  } else if action is :replace([_, ..]) {
    [:that, :phrase(name_of(["that"], book))]
  } else {
    [:that]
  }

  names_period = dictation.punctuate(words).last()?.text is some(".")
  named.map(target => Reading { target, action, names_period })
}

fn targets_named(words: [Text], book: Book) -> List<Target> {
  var found = phrases(words, book).map(name => Target.phrase(name))
  if unit_named(lowered(words)) is some(unit) { found.push(unit) }
  if words.size == 3 and lowered(words[..2]) == "the word" {
    found.push(:phrase(name_of(words[2..], book)))
  }

  if words[0].lower_ascii() == "from" {
    found + ranges(words[1..], ["through", "thru", "threw", "to"], book)
  } else {
    found + ranges(words, ["through", "thru"], book)
  }
}

fn unit_named(phrase: Str) -> Target? {
  (which, name) = phrase.trim_prefix("the ").cut(' ')
  relation: Relation = if which == "last" { :previous } else { try Relation.from_name(which) }
  :unit(relation, try Unit.from_name(try name))
}

fn ranges(words: [Text], names: [Str], book: Book) -> List<Target> {
  var found = List<Target>()
  for at in dividers(words, names) {
    for first in phrases(words[..at], book) {
      for last in phrases(words[at + 1..], book) { found.push(:range(first, last)) }
    }
  }

  found
}

// The name of a mark could mean the mark, or the word itself.
fn phrases(words: [Text], book: Book) -> List<Name> {
  said = name_of(words, book)
  punctuated = passage.joined(dictation.punctuate(words))
  if punctuated == said.words { [said] } else { [said, Name { words: punctuated }] }
}

fn name_of(words: [Text], book: Book) -> Name {
  Name { words: words.join(" "), taught: book.text_for(words) }
}
