fn parsed(utterance: Str) -> Command {
  parse(words_of(utterance), is_choosing: false, book: Book.new())
}

fn readings(utterance: Str) -> List<Reading> {
  :order(:act(found)) = parsed(utterance) else panic("{utterance} has no target")
  found
}

test "a command that's incomplete, or isn't at the start, is text" {
  utterance = each(
    "change",
    "change is hard",
    "change to",
    "change to this",
    "change this to",
    "replace the bulb",
    "replace it with",
    "select",
    "delete",
    "please change this to that",
    "go to top of the hill",
  )
  expect parsed(utterance) == :order(:dictate(pieces_of(words_of(utterance))))
}

test "each \"to\" is a place where a change could divide" {
  expect readings("Change go to bed TO sleep") == [
    Reading {
      target: :phrase(Name { words: "go" }),
      action: :replace(pieces_of(["bed", "TO", "sleep"])),
    },
    Reading {
      target: :phrase(Name { words: "go to bed" }),
      action: :replace(pieces_of(["sleep"])),
    },
  ]
  expect readings("change to to too")
    == [Reading { target: :phrase(Name { words: "to" }), action: :replace(pieces_of(["too"])) }]
}

test "the name of a mark could mean the mark or the word" {
  expect readings("select period").map(reading => reading.target)
    == [:phrase(Name { words: "period" }), :phrase(Name { words: "." })]
}

table fixed_examples(order: Order) -> Str {
  :go_to_edge(:backward) => "go to top,go to the top,go to start,go to the start,go to beginning"
  :go_to_edge(:forward)  => "go to end,go to the end,go to bottom,go to the bottom"
  :turn_page(:backward)  => "page up,scroll up,previous page"
  :turn_page(:forward)   => "page down,scroll down,next page"
  :open_help             => "help,show help,what can I say"
  :cancel                => "cancel that"
  :unselect              => "unselect that"
  else                   => "close help"
}

test "each phrase for getting around does its own job" {
  order: Order = each(
    :go_to_edge(:backward),
    :go_to_edge(:forward),
    :turn_page(:backward),
    :turn_page(:forward),
    :open_help,
    :cancel,
    :unselect,
    :close_help,
  )
  expect fixed_examples(order).split(',').filter(phrase => parsed(phrase) != :order(order)) == []
}
