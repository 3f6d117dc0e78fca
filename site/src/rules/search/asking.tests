// What the tests of requests share: asking, some libraries to ask, and pieces of requests to draw.
import sim
import ../catalog { Catalog }
import ../citations
import ../named_parts { Part }
import ../numerals
import ../requests { Request }
import ../sample { sample_library, work_id }
import ../search { Finder }
import ../works { Work, WorkId }

pub const library = sample_library
pub const finder = Finder(library)

pub fn offered(typed: Str, within: Catalog = library) -> List<Text> {
  Finder(within).offers(typed).map(it => described(it, within))
}

// What a request opens at once.
pub fn opened(typed: Str, within: Catalog = library) -> Text {
  described(Finder(within).opens(typed) else return "nothing", within)
}

pub fn complaint(typed: Str, within: Catalog = library) -> Text? { Finder(within).complaint(typed) }

fn described(request: Request, shelf: Catalog) -> Text {
  cited = citations.cite(shelf, request.passage.source, [request.passage.chapters], :english)
  if request.part_names(:english) is some(names) { "{cited} ({names})" } else { cited }
}

// The sample, with no parts.
pub const undivided = without_parts()
pub const undivided_finder = Finder(undivided)

fn without_parts() -> Catalog {
  var bare = library
  for _, work in library.works { _ = bare.save_work(Work { ..work, parts: [] }) }
  bare
}

// The sample, with other parts in one of its books.
pub fn with_parts(title: Str, parts: List<Part>, shelf: Catalog = library) -> Catalog {
  var changed = shelf
  _ = changed.save_work(Work { ..shelf.works[work_id(title)], parts })
  changed
}

// Some source by any of its titles, which may be cut short.
pub fn drawn_title() -> Text {
  source = sim.one_of(library.sources())
  ids = sim.one_of<List<WorkId>>([[source.work], [source.work, source.book], [source.book]])
  titles = ids.map(id => sim.one_of(library.works[id].titles()))
  titles.map(title => title.first_bytes(sim.one_of([4, 99]))).join(" ")
}

// A Hebrew numeral can also be taken for the beginning of a title.
pub const some_ranges: List<Text> = [
  "9", "2-5", "3 to 4", "12:3", "2b", "100", "ב", "ר", "ת", "ב-ה", "ז.",
]

// Low numbers are single letters, which begin titles. None of these is a whole title, as 42 is.
pub fn drawn_number(from: Int = 1) -> numerals.Number {
  from + sim.one_of([0, 1, 2, 3, 4, 5, 11, 19])
}
