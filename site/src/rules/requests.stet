// What a reader has asked for, and reading that back from a link.
import ./catalog { Catalog }
import ./named_parts { Stretch }
import ./numerals { Script }
import ./spans
import ./works { Passage, Source }

// The passage decides the answer. `parts` is what the reader called it, or what it's some of.
pub data Request { passage: Passage, parts: Stretch? = none }

pub fn Request.is_narrowed(self) -> Bool {
  @parts is some(parts) and parts.chapters() != @passage.chapters
}

// Some of a part mustn't pass for all of it.
pub fn Request.part_names(self, script: Script) -> Text? {
  names = (try @parts).name(script)
  if not @is_narrowed() { return names }
  "{if script == :hebrew { "מתוך" } else { "in" }} {names}"
}

// A link has a range, or the keys of its first and last parts, or both if they were narrowed.
pub data Link { source: Source, range: Text = "", from: Text = "", to: Text = "" }

// A link may be old, or may have been typed by hand.
pub fn Link.request(self, library: Catalog) -> Request? {
  claim if result is some(request) { request.passage.source == @source }

  // With no range, it's all of the parts that it names, as they are now.
  claim if result is some(request) and @range.is_empty() {
    request.parts is some(parts)
      and library.works[@source.book].parts.has(parts.first)
      and library.works[@source.book].parts.has(parts.last)
      and parts.first.is_called(@from)
      and parts.last.is_called(if @to.is_empty() { @from } else { @to })
      and request.passage.chapters == parts.chapters()
  }

  // A part is never named beside chapters that aren't in it.
  claim if result is some(request) and request.parts is some(parts) {
    parts.chapters().includes(request.passage.chapters)
  }

  book = try library.works.get(@source.book)
  if library.works.get(@source.work)?.follows(book.id) != true { return none }
  parts = named_parts.find(book.parts, @from, if @to.is_empty() { @from } else { @to })
  chapters = if @range.is_empty() { (try parts).chapters() } else { try spans.read(@range) }
  if not (try book.chapters()).includes(chapters) { return none }
  is_within = parts?.chapters().includes(chapters) == true
  Request {
    passage: Passage { source: @source, chapters },
    parts: if is_within { parts } else { none },
  }
}

pub fn Request.link(self) -> Link {
  Passage { source, chapters } = @passage
  range = "{chapters.first}-{chapters.last}"
  parts = @parts else return Link { source, range }
  Link {
    source,
    range: if @is_narrowed() { range } else { "" },
    from: parts.first.key(),
    to: if parts.last == parts.first { "" } else { parts.last.key() },
  }
}

// The link to some parts of a book gives all of their range, in the same work, and nothing else.
pub proof fn links_lead_back(library: Catalog, request: Request, parts: Stretch) {
  require request.parts == parts and request.passage.chapters == parts.chapters()
  require library.works.get(request.passage.source.work) is some(work)
    and work.follows(request.passage.source.book)
  require library.works.get(request.passage.source.book) is some(book)
    and book.parts.has(parts.first)
    and book.parts.has(parts.last)
  require parts.first.position() <= parts.last.position()

  claim request.link().request(library) == request

  book = library.works[request.passage.source.book]
  link = request.link()
  prove named_parts.are_sound(book)
  prove parts.first.is_called(link.from)
    and link.range == ""
    and link.source == request.passage.source
  prove parts.last.is_called(if link.to.is_empty() { link.from } else { link.to })
  prove named_parts.find(
    book.parts,
    link.from,
    if link.to.is_empty() { link.from } else { link.to },
  ) == parts
  prove book.chapters() is some(all) and all.includes(parts.chapters())
}
