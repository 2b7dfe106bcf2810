// How each kind of mark is spaced.
import ./speaking { dictated, text_after }

test "marks cling to the right side" {
  expect dictated("«»", "he said comma open quote go period close quote we went")
    == "He said, “Go.” We went"
  expect dictated("«»", "a well hyphen known open paren old close paren dog apostrophe s bed")
    == "A well-known (old) dog's bed"
  expect dictated("«»", "it was -5 at 3 p.m. or .5 less") == "It was -5 at 3 p.m. or .5 less"
  expect dictated("«»", "the dr apostrophe s bag") == "The Dr's bag"
  expect dictated(`a "«»dog" ran`, "big") == `a "big dog" ran`
  expect dictated(`a "dog«»" ran`, "cart") == `a "dog cart" ran`
}

test "each name of a mark writes it" {
  said = "wait semicolon we came dash at last exclamation point newline yes full stop"
  expect text_after("", said) == "Wait; we came—at last!\nYes."
}

test "a sign that's said by itself is joined to the next word, unless it's a euro" {
  expect text_after("", "room # 5 costs £ 9 or $ 12 or € 10") == "Room #5 costs £9 or $12 or € 10"
}
