// What a work or a part is called: in English, in Hebrew, and in any other ways. Either of the
// first two may be blank.
import ./numerals { Script }
import ./spelling { plainly }

// One that has a title in only one language goes by that in both.
pub fn shown(english: Str, hebrew: Str, script: Script) -> Text {
  wants_hebrew = script == :hebrew and not hebrew.is_empty()
  if wants_hebrew or english.is_empty() { hebrew } else { english }
}

// All that aren't blank, with the English first.
pub fn listed(english: Text, hebrew: Text, others: [Text]) -> List<Text> {
  ([english, hebrew] + others).filter(title => not title.is_empty())
}

// The same, as they're compared to tell whether two records share one.
pub fn plain(english: Text, hebrew: Text, others: [Text] = []) -> List<Text> {
  claim every title: Text {
    result.has(title)
      == (title != ""
        and (title == plainly(english)
          or title == plainly(hebrew)
          or others.any(it => title == plainly(it))))
  }

  ([english, hebrew] + others).map(title => plainly(title)).filter(title => not title.is_empty())
}
