fn sounds_of(group: Str) -> Set<Text> { Set.of(group.words().map(word => key(spelling(word)))) }

test "words that sound the same share a key" {
  groups = """
    their There they're, to too two 2, its it's, your you're, right write rite, hear here, see sea,
    be bee, by buy bye, no know, new knew, night knight, week weak, meet meat, piece peace,
    made maid, male mail, wait weight, way weigh, rain reign rein, plain plane, pair pear pare,
    road rode rowed, whole hole, which witch, weather whether, allowed aloud, passed past,
    missed mist, sent cent scent, cell sell, site sight cite, dear deer, fair fare, blue blew,
    flu flew, bored board, principal principle, stationary stationery, altar alter, fir fur,
    tide tied, die dye, pray prey, paws pause, days daze, for four fore, eight ate, I eye,
    John Jon, Sarah Sara, Ann Anne, Smith Smyth, Carl Karl, Philip Phillip, Catherine Katherine,
    café cafe, knot not, seen scene, steal steel, tail tale, waist waste, capital capitol
    """
  expect groups.split(',').filter(group => sounds_of(group).size != 1) == []
}

test "words that sound different don't" {
  groups = """
    the they their three then than, hat hate hit hot hut heat height, not note, bed bead bad,
    need needed, rose roses, her here hair hire, we way why who, of off, is ice, 10 100, me my may,
    an and end, run rain, cat sat
    """
  expect groups.split(',').filter(group => sounds_of(group).size != group.words().count()) == []
}

test "a word that isn't empty has a spelling and a key that aren't" (word: Text) {
  expect key(spelling(word)).is_empty() == word.is_empty()
}

test "nearness allows one slip, or two in a long word, and none in a short one" {
  expect is_near("then", "than") and is_near("recieve", "receive") and is_near("cart", "cat")
  expect is_near("wheelchair", "weelchar")
  expect not is_near("in", "on") and not is_near("letter", "ladder")
}
