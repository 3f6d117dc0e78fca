// Reading a request as titles, if there are any, and then a part's name.
import ../works { Source, WorkId }
import ./lexicon { Lexicon }
import ./matches { Basis, Match, most_offers }
import ./mentions { Glossary, Mention, Phrase }
import ./wording { Words, as_title }

pub fn find(request: Words, lexicon: Lexicon, parts: Map<WorkId, Glossary>) -> List<Match> {
  words = wording.with_dashes_apart(request)
  var sources = lexicon.index.sources.filter(source => parts.has(source.book))
  var found = List<Match>()
  for start, word in words {
    title = as_title(words[..start])
    sources.retain(source => lexicon.may_shorten(title, source))
    if sources.is_empty() { break }

    // In "Bereshit-Noach", the dash joins two parts, and doesn't follow the book's title.
    follows_a_part = start > 0 and words[start - 1] == "-" and found.any(it => it.is_exact)
    if word == "-" or follows_a_part { continue }
    phrase = Phrase(words[start..], lexicon.commentary_words)
    for id, glossary in parts {
      asked = sources.filter(it => it.book == id and lexicon.asks_for(title, it))
      if asked.is_empty() { continue }
      for mention in glossary.mentions(phrase, lexicon.index.works[id], most_offers) {
        found.extend(asked.filter_map(source => match_for(mention, source, title, lexicon)))
      }
    }
  }

  found
}

fn match_for(mention: Mention, source: Source, title: Words, lexicon: Lexicon) -> Match? {
  if not lexicon.accounts_for_commentary_words(source, in_name: mention.commentary_words) {
    return none
  }

  has_titles = lexicon.names(title, source)

  // The part's name stands in for its book's title.
  has_work = if source.is_commentary() {
    lexicon.is_title_of(title, source.work)
  } else {
    title.is_empty()
  }

  by: Basis = if not mention.is_whole {
    :short_name
  } else if has_titles {
    :name_after_titles
  } else {
    :name
  }

  Match {
    source,
    reading: mention.reading,
    is_exact: mention.is_whole and (has_titles or has_work),
    by,
  }
}
