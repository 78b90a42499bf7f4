// One of the user's flags.
pub module

// `position` is its place on the command line, which tells it from other copies of the same text.
pub data Flag { position: Size, text: Text }

pub spec fn as_given(texts: [Text]) -> [Flag] {
  range_list(0, texts.size).map(position => Flag { position, text: texts[position] })
}

pub fn numbered(texts: [Text]) -> List<Flag> {
  claim result == as_given(texts)

  List.filled_by(texts.size, position => Flag { position, text: texts[position] })
}

pub fn texts_of(flags: [Flag]) -> List<Text> {
  claim result.size == flags.size and every at, flag in flags { result[at] == flag.text }

  flags.map(flag => flag.text)
}

pub fn joined(flags: [Flag]) -> Text { texts_of(flags).join(" ") }

pub spec fn is_merged(flags: [Flag], one: [Flag], other: [Flag]) -> Bool {
  is_permutation(flags, one + other)
    and every at in 1..flags.size { flags[at - 1].position <= flags[at].position }
}

// Returns the flags of both lists, in their command-line order.
pub fn merged(one: [Flag], other: [Flag]) -> List<Flag> {
  claim is_merged(result, one, other)

  var flags = one + other
  flags.sort_by_int(flag => flag.position)
  flags
}
