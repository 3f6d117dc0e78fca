// The library that a first visit shows. The works are real, and the holdings are made up.
import ./catalog { Catalog, new_id }
import ./editions { Edition }
import ./named_parts { Part }
import ./numerals { Number }
import ./spans { Span }
import ./volumes { Condition, Contents, EditionId, Lacuna, Landmark, Section, Volume, VolumeId }
import ./works { Kind, Unit, Work, WorkId }

pub fn library() -> Catalog {
  var sample = Sample { catalog: Catalog() }
  {
    sample.add_books()
    sample.add_commentaries()
    sample.add_torah_sets()
    sample.add_psalms_and_talmud()
    sample.add_mishnah_berurah()
  } catch refusal {
    panic("the sample was refused: {refusal.reason}")
  }

  sample.catalog
}

type Sample { catalog: Catalog }

const torah: List<Text> = ["Genesis", "Exodus", "Leviticus", "Numbers", "Deuteronomy"]
const talmud: List<Text> = ["Berakhot", "Shabbat", "Eruvin"]

const parashot: List<Part> = [
  part("Bereshit", "בראשית", 1, 6),
  part("Noach", "נח", 6, 11),
  part("Lech Lecha", "לך לך", 12, 17),
  part("Vayera", "וירא", 18, 22),
  part("Chayei Sarah", "חיי שרה", 23, 25),
  Part { ..part("Toledot", "תולדות", 25, 28), other_names: ["Toldot"] },
  part("Vayetze", "ויצא", 28, 32),
  part("Vayishlach", "וישלח", 32, 36),
  part("Vayeshev", "וישב", 37, 40),
  part("Miketz", "מקץ", 41, 44),
  part("Vayigash", "ויגש", 44, 47),
  part("Vayechi", "ויחי", 47, 50),
]

const chapters_of_berakhot: List<Part> = [
  part("Me'eimatai", "מאימתי", 2, 13, number: 1),
  part("Hayah Korei", "היה קורא", 13, 17, number: 2),
  part("Mi Shemeto", "מי שמתו", 17, 26, number: 3),
  part("Tefillat HaShachar", "תפלת השחר", 26, 30, number: 4),
  part("Ein Omdin", "אין עומדין", 30, 34, number: 5),
  part("Keitzad Mevarkhin", "כיצד מברכין", 35, 45, number: 6),
  part("Sheloshah She'akhlu", "שלשה שאכלו", 45, 51, number: 7),
  part("Elu Devarim", "אלו דברים", 51, 53, number: 8),
  part("HaRoeh", "הרואה", 54, 64, number: 9),
]

const headings: List<Part> = [
  part("Hilchot Shabbat", "הלכות שבת", 242, 344),
  part("Hilchot Rosh Chodesh", "הלכות ראש חודש", 417, 428),
  part("Hilchot Pesach", "הלכות פסח", 429, 494),
]

fn Sample.add_books(edit self) {
  @book("Genesis", "בראשית", ["Bereshit", "Bereishis"], 50, parts: parashot)
  @book("Exodus", "שמות", ["Shemot", "Shemos"], 40)
  @book("Leviticus", "ויקרא", ["Vayikra"], 27)
  @book("Numbers", "במדבר", ["Bamidbar", "Bemidbar"], 36)
  @book("Deuteronomy", "דברים", ["Devarim"], 34)
  @book("Psalms", "תהלים", ["Tehillim", "תהילים"], 150)
  @book("Berakhot", "ברכות", ["Berachos", "Brachot"], 64, unit: :daf, parts: chapters_of_berakhot)
  @book("Shabbat", "שבת", ["Shabbos"], 157, unit: :daf)
  @book("Eruvin", "עירובין", ["Eiruvin"], 105, unit: :daf)
  @book(
    "Orach Chayim",
    "אורח חיים",
    ["Shulchan Arukh Orach Chayim", "OC", `או"ח`],
    697,
    unit: :siman,
    parts: headings,
  )
}

fn Sample.add_commentaries(edit self) {
  @commentary("Onkelos", "אונקלוס", ["Targum Onkelos"], "Onkelos the Convert", torah)
  @commentary("Rashi", `רש"י`, [], "Shlomo Yitzchaki", torah + ["Psalms"] + talmud)
  @commentary("Ibn Ezra", "אבן עזרא", [`ראב"ע`], "Avraham ibn Ezra", torah + ["Psalms"])
  @commentary("Ramban", `רמב"ן`, ["Nachmanides"], "Moshe ben Nachman", torah)
  @commentary("Sforno", "ספורנו", ["Seforno"], "Ovadiah Sforno", torah)
  @commentary("Radak", `רד"ק`, ["Kimhi"], "David Kimhi", ["Genesis", "Psalms"])
  @commentary("Tosafot", "תוספות", ["Tosafos"], "The Tosafists", talmud)
  @commentary("Mishnah Berurah", "משנה ברורה", [`מ"ב`], "Yisrael Meir Kagan", ["Orach Chayim"])
}

fn Sample.add_torah_sets(edit self) {
  full = torah.map(book => @annotated(book, ["Onkelos", "Rashi", "Ibn Ezra", "Ramban", "Sforno"]))
  gedolot = @edition("Mikraot Gedolot", "מקראות גדולות", "Warsaw, 1902", 5, full)
  worn = @shelve("A 1", gedolot, span(1, 1), full[0..1], condition: :worn)
  @tear(worn, span(115, 136), "Genesis", span(12, 14), "A gathering has fallen out")
  for number in [2, 3, 5] {
    @shelve("A {number}", gedolot, Span.single(number), full[number - 1..number])
  }

  with_rashi = torah.map(book => @annotated(book, ["Onkelos", "Rashi"]))
  chumash = @edition("Chumash with Rashi", `חומש עם רש"י`, "Vilna, 1912", 5, with_rashi)
  @shelve("B 1", chumash, span(1, 2), with_rashi[..2])
  @shelve("B 2", chumash, span(3, 5), with_rashi[2..])

  alone = torah.map(book => Contents { ..@annotated(book, []), main: @id_of("Ramban") })
  ramban = @edition("Ramban on the Torah", `רמב"ן על התורה`, "Jerusalem, 1959", 2, alone)
  stained = @shelve("C 1", ramban, span(1, 1), alone[..2])
  @tear(stained, span(395, 500), "Genesis", span(40, 50), "Water damage")
  @shelve("C 2", ramban, span(2, 2), alone[2..])

  bare = (torah + ["Psalms"]).map(book => @annotated(book, []))
  plain = @edition("Torah and Psalms", "תורה ותהלים", "Jerusalem, 1962", 1, bare)
  @shelve("D 1", plain, span(1, 1), bare)
}

fn Sample.add_psalms_and_talmud(edit self) {
  all = @annotated("Psalms", ["Rashi", "Ibn Ezra", "Radak"])
  psalms = @edition("Psalms with Commentaries", "תהלים עם מפרשים", "Lublin, 1911", 3, [all])
  for i, chapters in [span(1, 41), span(42, 89), span(90, 150)] {
    @shelve("E {i + 1}", psalms, Span.single(i + 1), [Contents { ..copy all, chapters }])
  }

  tractates = talmud.map(book => @annotated(book, ["Rashi", "Tosafot"]))
  vilna = @edition("Vilna Talmud", `ש"ס וילנא`, "Vilna, 1880", 3, tractates)
  @shelve("T 1", vilna, span(1, 1), tractates[0..1], condition: :worn)
  @shelve("T 1b", vilna, span(1, 1), tractates[0..1])
  @shelve("T 2", vilna, span(2, 2), tractates[1..2], condition: :worn)
  @shelve("T 3", vilna, span(3, 3), tractates[2..3])
}

fn Sample.add_mishnah_berurah(edit self) {
  all = @annotated("Orach Chayim", ["Mishnah Berurah"])
  set = @edition("Mishnah Berurah", "משנה ברורה", "Warsaw, 1907", 6, [all])
  parts = [(1, 1, 127), (2, 128, 241), (3, 242, 344), (5, 429, 529), (6, 530, 697)]
  for (number, first, last) in parts {
    @shelve("M {number}", set, Span.single(number), [
      Contents { ..copy all, chapters: span(first, last) },
    ])
  }
}

fn span(first: Number, last: Number) -> Span { Span { first, last } }

fn part(english: Str, hebrew: Str, first: Number, last: Number, number: Number? = none) -> Part {
  Part { english, hebrew, chapters: span(first, last), number }
}

// A quotation mark is easier to read in the source than the Hebrew mark that it stands for.
fn marked(title: Str) -> Text { title.replace(`"`, "\u{05f4}") }

fn Sample.id_of(self, title: Str) -> WorkId {
  @catalog.works.values().first_where(work => work.english == title)?.id else panic("no such work")
}

// A tractate's first daf is its title page, so its text begins on the second.
fn Sample.book(
  edit self,
  english: Str,
  hebrew: Str,
  others: [Str],
  last: Number,
  unit: Unit = :chapter,
  parts: [Part] = [],
) {
  chapters = span(if unit == :daf { 2 } else { 1 }, last)
  @work(english, hebrew, others, "", :book(unit, chapters), parts: parts)
}

fn Sample.commentary(
  edit self,
  english: Str,
  hebrew: Str,
  others: [Str],
  author: Str,
  books: [Text],
) {
  @work(english, hebrew, others, author, :commentary(books.map(book => @id_of(book))))
}

fn Sample.work(
  edit self,
  english: Str,
  hebrew: Str,
  others: [Str],
  author: Str,
  kind: Kind,
  parts: [Part] = [],
) {
  (id, other_titles) = (WorkId(new_id), others.map(marked))
  _ = @catalog.save_work(Work {
    id,
    english,
    hebrew: marked(hebrew),
    other_titles,
    author,
    kind,
    parts,
  })
}

// The whole of a book, with these commentaries in its margins.
fn Sample.annotated(self, title: Str, commentaries: [Str]) -> Contents {
  book = @id_of(title)
  chapters = @catalog.works[book].chapters() else panic("that isn't a book")
  Contents { book, chapters, main: book, margins: commentaries.map(name => @id_of(name)) }
}

fn Sample.edition(
  edit self,
  title: Str,
  hebrew: Str,
  imprint: Str,
  volume_count: Number,
  contents: [Contents],
) -> EditionId {
  (id, hebrew_title) = (EditionId(new_id), marked(hebrew))
  @catalog.save_edition(Edition { id, title, hebrew_title, imprint, volume_count, contents })
}

fn Sample.shelve(
  edit self,
  shelf_mark: Str,
  edition: EditionId,
  numbers: Span,
  parts: [Contents],
  condition: Condition = :good,
) -> ignorable VolumeId {
  var sections = List<Section>(), last_page = 0
  for contents in parts {
    page_count = contents.chapters.count() * @pages_per_chapter(contents)
    sections.push(Section { contents, pages: span(last_page + 1, last_page + page_count) })
    last_page += page_count
  }

  id = VolumeId(new_id)
  @catalog.save_volume(Volume { id, shelf_mark, edition, numbers, condition, sections })
}

fn Sample.pages_per_chapter(self, contents: Contents) -> Int {
  has_commentary = contents.sources().any(source => source.is_commentary())
  if has_commentary and @catalog.works[contents.book].unit() == :chapter { 10 } else { 2 }
}

fn Sample.tear(edit self, volume: VolumeId, pages: Span, title: Str, lost: Span, note: Str) {
  book = @id_of(title)
  before: List<Landmark> = [Landmark { book, chapter: lost.first }]
  after: List<Landmark> = [Landmark { book, chapter: lost.last }]
  @catalog.record_missing(volume, Lacuna { id: 1, pages, note, before, after })
}

expect library().volumes.size == 21
