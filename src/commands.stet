// What counts as a command, for the grammar's claims. It's written from README.md and the help, and
// mustn't share the grammar's tables, or one slip would change both.
part of grammar

spec fn is_literal(words: [Text]) -> Bool {
  words.size > 1 and words[0].lower_ascii() == "literally"
}

// The whole utterance, in which case doesn't matter.
spec fn whole(words: [Text]) -> [u8] { words.join(" ").lower_ascii() }

spec fn is_scratch(said: [u8]) -> Bool { said == "scratch that" or said == "undo that" }

spec fn asks_for(said: [u8], request: Request) -> Bool {
  match request {
    :save => said == "save"
      or said == "save letter"
      or said == "save the letter"
      or said == "save file"
      or said == "save document"
    :overwrite => said == "save anyway"
    :quit => said == "quit editor" or said == "close editor" or said == "exit editor"
    :save_and_quit => said == "save and quit" or said == "save and close" or said == "save and exit"
    :discard_and_quit => said == "quit without saving"
  }
}

spec fn goes_to_edge(said: [u8]) -> Bool {
  said == "go to top"
    or said == "go to the top"
    or said == "go to start"
    or said == "go to the start"
    or said == "go to beginning"
    or said == "go to the beginning"
    or said == "go to end"
    or said == "go to the end"
    or said == "go to bottom"
    or said == "go to the bottom"
}

spec fn turns_page(said: [u8]) -> Bool {
  said == "page up"
    or said == "scroll up"
    or said == "previous page"
    or said == "page down"
    or said == "scroll down"
    or said == "next page"
}

spec fn is_fixed_command(said: [u8]) -> Bool {
  is_scratch(said)
    or said == "redo that"
    or goes_to_edge(said)
    or turns_page(said)
    or said == "select all"
    or said == "cancel that"
    or said == "unselect that"
    or said == "help"
    or said == "show help"
    or said == "what can i say"
    or said == "show phrases"
    or said == "close help"
    or asks_for(said, :save)
    or asks_for(said, :overwrite)
    or asks_for(said, :quit)
    or asks_for(said, :save_and_quit)
    or asks_for(said, :discard_and_quit)
}

pub spec fn unselects(words: [Text]) -> Bool {
  not is_literal(words) and whole(words) == "unselect that"
}

spec fn teaches(words: [Text]) -> Bool {
  whole(words) == "teach that" or (words.size > 3 and whole(words[..3]) == "teach that as")
}

spec fn forgets(words: [Text]) -> Bool { words.size > 2 and whole(words[..2]) == "forget phrase" }

// "Two" or "choose two".
spec fn number_in(words: [Text]) -> Int? {
  verb = whole(words.first_items(1))
  numbers.parse(
    if verb == "choose" or verb == "pick" or verb == "number" { words[1..] } else { words }
  )
}

spec fn is_answer(words: [Text]) -> Bool {
  whole(words) == "cancel" or whole(words) == "never mind" or number_in(words) is not none
}

// Says whether `divider` is among the words, with others on both sides of it.
spec fn divides(words: [Text], divider: [u8]) -> Bool {
  any at in 1..words.size - 1 { words[at].lower_ascii() == divider }
}

spec fn names_a_side(words: [Text]) -> Bool {
  words.size > 1 and (words[0].lower_ascii() == "before" or words[0].lower_ascii() == "after")
}

// A verb comes first, and none of the parts that it needs is missing.
spec fn has_target(words: [Text]) -> Bool {
  if words.size < 2 { return false }
  verb = words[0].lower_ascii()
  rest = words[1..]
  verb == "select"
    or verb == "delete"
    or verb == "capitalize"
    or verb == "capitalise"
    or verb == "uppercase"
    or verb == "lowercase"
    or (verb == "change" and divides(rest, "to"))
    or (verb == "replace" and divides(rest, "with"))
    or ((verb == "go" or verb == "move" or verb == "insert") and names_a_side(rest))
    or (verb == "insert" and (divides(rest, "before") or divides(rest, "after")))
}

spec fn fits_a_command(words: [Text], is_choosing: Bool) -> Bool {
  is_fixed_command(whole(words))
    or teaches(words)
    or forgets(words)
    or (is_choosing and is_answer(words))
    or has_target(words)
}
