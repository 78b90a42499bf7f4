// Sorts the user's flags into those that --always names and those to search.
import search/flag { Flag, numbered }
import search/measure { Flags }

pub data Division { always: List<Flag>, searched: Flags }

// `not_given` has the names that aren't among the flags, once each.
pub type Mistake = not_given(names: List<Text>) | nothing_to_search

pub fn divide(texts: [Text], names: [Text]) -> Division fails Mistake {
  given = Set.of(texts)
  named = Set.of(names)
  strangers = named.keys().filter(name => not given.has(name))
  if not strangers.is_empty() { fail Mistake.not_given(strangers) }

  flags = numbered(texts)
  searched = flags.filter(flag => not named.has(flag.text))
  if searched.is_empty() { fail Mistake.nothing_to_search }
  Division { always: flags.filter(flag => named.has(flag.text)), searched }
}
