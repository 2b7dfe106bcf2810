// The marks that belong to a word, from the utterance to the letter.
import ./speaking { text_after }

test "a sign stays with its number" {
  price = "It costs $5 each."
  expect text_after(price, "insert about before 5") == "It costs about $5 each."
  expect text_after(price, "delete 5") == "It costs each."
  expect text_after(price, "change 5 to {each("6", "$6")}") == "It costs $6 each."
  expect text_after("It rose 50% today.", "insert more after 50") == "It rose 50% more today."
}

test "an apostrophe stays with its s, unless it closes a quote" {
  expect text_after("The girls' toys.", "insert new after girls") == "The girls' new toys."
  expect text_after("The girls' toys.", "change girls to boys") == "The boys' toys."
  expect text_after("I saw James’ dog.", "change james to tom's") == "I saw Tom's dog."
  expect text_after("I saw James’ dog.", "delete james") == "I saw dog."
  expect text_after("He said 'yes' twice.", "insert please after yes")
    == "He said 'yes please' twice."
}
