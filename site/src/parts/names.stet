// Names and links that every screen uses. Each name is isolated in a <bdi>, so that Hebrew in it
// can't reorder the words around it.
import ../rules/citations
import ../rules/numerals { Script }
import ../rules/spans { Span }
import ../rules/volumes { Volume }
import ../rules/works { Passage, Source }
import ../state

pub fn address_of(passage: Passage) -> Href {
  Passage { source, chapters } = passage
  "/?work={Int(source.work)}&book={Int(source.book)}&range={chapters.first}-{chapters.last}"
}

pub view Citation(source: Source, runs: [Span], script: Script? = none) {
  <bdi>{citations.cite(state.library, source, runs, script else state.script)}</bdi>
}

pub view SourceName(source: Source) {
  <bdi>{citations.name(state.library, source, state.script)}</bdi>
}

pub view Chapters(runs: [Span]) {
  <bdi>{spans.write_all(runs, script: state.script)}</bdi>
}

// Such as "Mikraot Gedolot, vol. 2 of 5".
pub view PlaceInSet(volume: Volume) {
  edition = state.library.editions.get(volume.edition) else return
  noun = if volume.numbers.count() == 1 { "vol." } else { "vols." }

  <bdi>{edition.title}</bdi>
  if edition.volume_count > 1 {
    ", {noun} {volume.numbers.write()} of {edition.volume_count}"
  }
}

pub view ShelfMark(volume: Volume) {
  <a class="shelf-mark" href="/volumes/{Int(volume.id)}"><bdi>{volume.shelf_mark}</bdi></a>
}
