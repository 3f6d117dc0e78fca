import ./fixtures { span }
import ./sample { work_id }

const library = sample.library()
const rashi_on_genesis = Source { work: work_id("Rashi"), book: work_id("Genesis") }

test "a link to any stretch of parts, whole or narrowed, reads back as it was" {
  for source in library.sources() {
    parts = library.works[source.book].parts
    for at, first in parts {
      for last in parts[at..] {
        for chapters in [
          span(first.chapters.first, last.chapters.last),
          spans.Span.single(last.chapters.last),
        ] {
          request = Request {
            passage: Passage { source, chapters },
            parts: Stretch { first, last },
          }

          expect request.link().request(library) == request
        }
      }
    }
  }
}

fn linked(range: Str, from: Str, to: Str) -> Text {
  request =
    Link { source: rashi_on_genesis, range, from, to }.request(library) else return "nothing"
  "{request.passage.chapters.write()} {request.part_names(:english) else "alone"}"
}

// A part is never named beside a range that isn't in it.
test linked {
  "", "toldot", ""        => "25–28 Toledot"
  "", "noach", "vayera"   => "6–22 Noach – Vayera"
  "7-8", "noach", ""      => "7–8 in Noach"
  "7-12", "noach", ""     => "7–12 alone"
  "7-8", "haroeh", ""     => "7–8 alone"
  "", "haroeh", ""        => "nothing"
  "", "noach", "bereshit" => "nothing"
  "", "", "noach"         => "nothing"
  "x", "noach", ""        => "nothing"
}
