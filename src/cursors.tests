// Where dictation goes after he has moved, selected or corrected.
import ./speaking { text_after }

test "dictation goes where the cursor was sent" {
  expect text_after("We left", "go to top|then|go to the end|early") == "Then we left early"
}

test "dictation carries on where it was before a correction" {
  expect text_after("", "we sat their|change sat to waited|all day") == "We waited their all day"
  expect text_after("", "we sat their|change their to there|period") == "We sat there."
  expect text_after("", "we sat their|delete their|down") == "We sat down"
}

test "a correction at the cursor doesn't move it" {
  expect text_after("A dog ran.", "go before dog|change dog to cat|big") == "A big cat ran."
  expect text_after("We did go.", "go after did|uppercase this sentence|not") == "WE DID not GO."
}

test "a selection can be dropped without being replaced" {
  expect text_after("Their dog and their cat.", "select dog|unselect that|bed")
    == "Their dog bed and their cat."
}

test "unselect that drops the selection, whatever is up" {
  sheet = each("help", "show phrases")
  expect text_after("Dear Ann, all is well.", "select all|{sheet}|unselect that|love tom")
    == "Dear Ann, all is well. Love tom"
  said = "select write soon|change their to our|unselect that|love tom"
  expect text_after("Their dog is there. Write soon.", said)
    == "Their dog is there. Write soon love tom."
}
