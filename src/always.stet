// Sorts the user's flags into those that --always names and those to search.
import search/flag { Flag, as_given, numbered }
import search/measure { Flags }

pub data Division { always: List<Flag>, searched: Flags }

// `not_given` has the names that aren't among the flags, once each.
pub type Mistake = not_given(names: List<Text>) | nothing_to_search

pub spec fn Division.is_of(self, texts: [Text], names: [Text]) -> Bool {
  @always == as_given(texts).filter(flag => names.has(flag.text))
    and @searched == as_given(texts).filter(flag => not names.has(flag.text))
}

pub fn divide(texts: [Text], names: [Text]) -> Division fails Mistake {
  claim succeeds
    == ((every name in names { texts.has(name) }) and any text in texts { not names.has(text) })
  claim if succeeds { result.is_of(texts, names) }

  // No copy of a named flag is left out of the builds, or can be blamed.
  claim if succeeds {
    every position, text in texts {
      if names.has(text) { result.always.has(Flag { position, text }) }
    }
  }

  claim if succeeds {
    every flag in result.searched { not names.has(flag.text) }
  }

  given = Set.of(texts)
  named = Set.of(names)
  strangers = named.keys().filter(name => not given.has(name))
  if not strangers.is_empty() { fail Mistake.not_given(strangers) }

  flags = numbered(texts)
  searched = flags.filter(flag => not named.has(flag.text))
  if searched.is_empty() { fail Mistake.nothing_to_search }
  Division { always: flags.filter(flag => named.has(flag.text)), searched }
}
