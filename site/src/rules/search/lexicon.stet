// The catalog's titles, as one request may give them.
import ../spelling { all_words_of }
import ../works { Source, Work, WorkId }
import ./wording { Words, as_title, begins_a_word, marks_a_commentary, without_fillers }

// A catalog's works, with no parts.
pub data Index { works: Map<WorkId, Work>, sources: List<Source> }

pub fn Index.of(listed: [Work]) -> Index {
  Index { works: Map.of(listed, work => (work.id, work)), sources: works.sources_among(listed) }
}

// A work's titles, and those of them that the request may have given whole.
data Titles { all: List<Words> = [], whole: List<Words> = [] }

// It's made for each request, since the words such as "on" in that decide which titles are whole.
pub type Lexicon {
  pub readonly index: read Index,
  pub readonly commentary_words: Words,
  titles: Map<WorkId, Titles>,
}

pub fn Lexicon.new(index: Index, typed: Str) -> Lexicon {
  commentary_words = wording.commentary_words_in(typed)
  titles = Map.of(index.works.values(), work => (work.id, titles_of(work, commentary_words)))
  Lexicon { index, commentary_words, titles }
}

// "Genesis" isn't the whole of "Commentary on Genesis", though they come to the same words.
fn titles_of(work: Work, commentary_words: Words) -> Titles {
  var titles = Titles {}

  // A request's commas may be read as colons, even where it's quoting a title.
  with_colons = work.titles().filter(it => it.has(',')).map(it => it.replace(",", ": "))
  for title in work.titles() + with_colons {
    all_words = all_words_of(title)
    words = as_title(without_fillers(all_words))
    if words.is_empty() { continue }
    titles.all.push(words)
    if all_words.all(word => not marks_a_commentary(word) or commentary_words.has(word)) {
      titles.whole.push(words)
    }
  }

  titles
}

// Every title of a source's work and of its book.
pub fn Lexicon.titles_for(self, source: Source) -> List<Words> {
  @titles[source.work].all + @titles[source.book].all
}

pub fn Lexicon.is_a_title(self, word: Text) -> Bool { @titles.any((_, it) => it.whole.has([word])) }

pub fn Lexicon.is_title_of(self, words: Words, work: WorkId) -> Bool {
  @titles[work].whole.has(words)
}

// Whether these are whole titles that name the source. A commentary needs its book's too, unless it
// has only one book.
pub fn Lexicon.names(self, words: Words, source: Source) -> Bool {
  (of_work, of_book) = (@titles[source.work].whole, @titles[source.book].whole)
  if not source.is_commentary() { return of_book.has(words) }
  if of_work.has(words) and @index.works[source.work].kind is :commentary([_]) { return true }
  of_work.any(work => of_book.any(book => is_pair(words, work, book) or is_pair(words, book, work)))
}

fn is_pair(words: [Text], first: [Text], second: [Text]) -> Bool {
  words.size == first.size + second.size
    and words[..first.size] == first
    and words[first.size..] == second
}

// A title of one word may be no more than a numeral, so it has to fit what comes before it. In
// "תהלים מב", that's a psalm, and not the Mishnah Berurah.
pub fn Lexicon.ends_a_title(self, words: Words) -> Bool {
  @titles.any(
    (_, it) => it.whole.any(title => words == title or (title.size > 1 and words.ends_with(title)))
  ) or @index.sources.any(source => @names(words, source))
}

// Whether these words could be the source's titles, cut short.
pub fn Lexicon.may_shorten(self, words: Words, source: Source) -> Bool {
  (of_work, of_book) = (@titles[source.work].all, @titles[source.book].all)

  // Without the count, a title that's pasted many times would be read again from each one.
  words.size <= of_work.sum(it => it.size) + of_book.sum(it => it.size)
    and words.all(it => begins_a_word(it, of_work) or begins_a_word(it, of_book))
}

// Whether a part is looked for in this source after these words. Guessing each commentary on each
// part would crowd out the other parts.
pub fn Lexicon.asks_for(self, words: Words, source: Source) -> Bool {
  not source.is_commentary()
    or not @commentary_words.is_empty()
    or words.any(word => begins_a_word(word, @titles[source.work].all))
}

// A word such as "on" asks for a commentary, unless it's in the book's own title or a part's name.
pub fn Lexicon.accounts_for_commentary_words(self, source: Source, in_name: [Text] = []) -> Bool {
  source.is_commentary() or @commentary_words.all(word => {
    in_name.has(word) or @index.works[source.book].titles().any(it => all_words_of(it).has(word))
  })
}
