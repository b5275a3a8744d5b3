import ./history { read_history }
import ./samples { sample_phrases }

fn findings_of(kind: Kind, provenance: Str, maker: Str = "", date: Str = "") -> List<Finding> {
  card = Card { id: "7", maker, date, provenance }
  findings_for(card, read_history(sample_phrases(), card)).filter(each => each.kind == kind)
}

fn impossibilities(provenance: Str, maker: Str = "", date: Str = "") -> List<Text> {
  findings_of(:impossible, provenance, maker, date).map(finding => finding.message)
}

test "a gap quotes both of its sides, and what lies between" {
  [_, gap] = findings_of(:gap, "Mary Hale; lost; sold to John Orr") else panic("two gaps")
  expect gap.events == ["7/ownership/1", "7/acquisition/3"]
  expect gap.quotes.map(quote => quote.text) == ["Mary Hale", "lost", "sold to John Orr"]
}

test "impossible sequences" {
  expect impossibilities("sold to John Orr, 12 May 1790", date: "about 1820")
    == ["an acquisition (1790-05-12 at the latest) can't follow the making (1815 at the earliest)"]
  expect impossibilities("Mary Hale, 1900. John Orr, 1850") == [
    "the start of an ownership (1850 at the latest) can't follow "
      + "the end of an ownership (1900 at the earliest)",
  ]
  expect impossibilities("John Orr, by 500 BC", date: "AD 14") == [
    "the start of an ownership (500 BC at the latest) can't follow the making (14 at the earliest)",
  ]
  expect impossibilities("sold to Ann Lee (1790-1860), 1870")
    == ["an acquisition is outside the lifetime of Ann Lee"]
  expect impossibilities("", "Jan Steen (1626-1679)", "1600")
    == ["the making is outside the lifetime of Jan Steen"]
  expect impossibilities("", "Jan Steen, 1660", "1670")
    == ["the maker note and the date column give different dates for the making"]
}

test "sequences that are only unusual" {
  expect impossibilities("sold to John Orr, 1816; sold to Mary Hale, 1816", date: "about 1820")
    .is_empty()
  expect impossibilities(
    "",
    "{each("after", "formerly attributed to")} Jan Steen (1626-1679)",
    "1800",
  ).is_empty()
}

// Each card puts the event that WHO has a part in within the year WHEN, by its own date or by
// others.
table Scene       | maker: Str             | date: Str | provenance: Str                      | may_follow_death: Bool {
  painter         | "WHO"                  | "WHEN"    | ""                                   | false
  undated_painter | "WHO"                  | ""        | "commissioned by John Orr, WHEN; sold to Mary Hale, WHEN" | false
  with_workshop   | "WHO and workshop"     | "WHEN"    | ""                                   | false
  master          | "workshop of WHO"      | "WHEN"    | ""                                   | true
  copied          | "Frans Hals after WHO" | "WHEN"    | ""                                   | true
  owner           | ""                     | ""        | "WHO, from WHEN"                     | false
  undated_owner   | ""                     | "WHEN"    | "WHO; sold to John Orr, WHEN"        | false
  buyer           | ""                     | ""        | "sold to WHO, WHEN"                  | false
  undated_buyer   | ""                     | ""        | "Mary Hale, until WHEN; sold to WHO" | false
  heir            | ""                     | ""        | "bequeathed to WHO, WHEN"            | false
  patron          | ""                     | "1900"    | "commissioned by WHO, WHEN"          | false
  seller          | ""                     | ""        | "bought from WHO by John Orr, WHEN"  | false
  dealer          | ""                     | ""        | "sold through WHO to John Orr, WHEN" | false
  testator        | ""                     | ""        | "bequest of WHO, WHEN"               | true
  estate          | ""                     | ""        | "estate sale from WHO, WHEN"         | true
  estates_buyer   | ""                     | ""        | "estate sale to WHO, WHEN"           | false
  estates_dealer  | ""                     | ""        | "estate sale, WHO, WHEN"             | false
}

// The first and last years in which the person may have been alive.
table LifeDates | wording: Str      | first: Int | last: Int {
  both          | "1750-1820"       | 1750       | 1820
  vague         | "c. 1750-1820"    | 1745       | 1825
  birth         | "b. 1750"         | 1750       | 9999
  death         | "d. 1820"         | 0          | 1820
  died_by       | "d. before 1820"  | 0          | 1820
  died_later    | "d. after 1820"   | 0          | 9999
  open_ended    | "1750-after 1820" | 1750       | 9999
}

test "an event is reported just when it's wholly outside a life that its clause gives" {
  scene = each(Scene.all)
  life = each(LifeDates.all)
  for year in [1744, 1745, 1749, 1750, 1820, 1821, 1825, 1826] {
    notes = [scene.provenance, scene.maker, scene.date].map(note => {
      note.replace("WHO", "Ann Lee ({life.wording})").replace("WHEN", "{year}")
    })

    messages = impossibilities(notes[0], notes[1], notes[2])
    is_outside = year < life.first or (year > life.last and not scene.may_follow_death)
    expect messages.size == if is_outside { 1 } else { 0 }
    expect messages.all(message => message.ends_with("is outside the lifetime of Ann Lee"))
  }
}

test "lives that are in the wrong order are impossible, though no event has a date" {
  expect impossibilities("Mary Hale (1900-1950); bequeathed to John Orr (1750-1820)")
    == ["an acquisition is outside the lifetime of John Orr, who died before Mary Hale was born"]
  expect impossibilities("sold to John Orr (1500-1550)", "Jan Steen (1626-1679)").size == 1
  expect impossibilities("bought from Mary Hale (d. 1820) by John Orr (b. 1880)").size == 1
}

// On each card, OLD has to be alive after YOUNG's birth, or else needn't be.
table Meeting  | maker: Str                     | provenance: Str                      | must_meet: Bool {
  next_owner   | ""                             | "YOUNG; by descent to OLD"           | true
  later_owner  | ""                             | "gift of YOUNG; lost; John Orr. OLD" | true
  buyer        | ""                             | "bought from YOUNG by OLD"           | true
  seller       | ""                             | "bought from OLD by YOUNG"           | true
  dealer       | ""                             | "YOUNG; sold through OLD"            | true
  after_dealer | ""                             | "sold through YOUNG; OLD"            | true
  painter      | "YOUNG"                        | "OLD"                                | true
  master       | "after YOUNG"                  | "OLD"                                | true
  patron       | ""                             | "commissioned from YOUNG by OLD"     | true
  earlier      | ""                             | "OLD; YOUNG"                         | false
  testator     | ""                             | "inherited from OLD by YOUNG"        | false
  estate       | ""                             | "estate sale from OLD to YOUNG"      | false
  rejected     | "formerly attributed to YOUNG" | "OLD"                                | false
  early_order  | "YOUNG"                        | "commissioned by OLD"                | false
}

test "nobody has a part in an event if they died before someone who came no later was born" {
  meeting = each(Meeting.all)
  (life, died_by) = each(("1750-1820", 1820), ("d. about 1820", 1825), ("d. after 1820", 9999))
  for born in [1820, 1821, 1825, 1826] {
    notes = [meeting.provenance, meeting.maker].map(note => {
      note.replace("OLD", "Ann Lee ({life})").replace("YOUNG", "Tom Lee (b. {born})")
    })

    findings = findings_of(:impossible, notes[0], notes[1])
    expect findings.size == if meeting.must_meet and died_by < born { 1 } else { 0 }
    for finding in findings {
      expect ["Ann Lee", "Tom Lee"].all(
        name => finding.quotes.any(quote => quote.text.contains(name))
      )
    }
  }
}

test "unparsed wording is reported from every column" {
  findings = findings_of(:unparsed, "Mary Hale; pawned", "so they say", "Georgian")
  expect findings.map(finding => (finding.quotes[0].field, finding.quotes[0].text))
    == [(Field.maker, "so they say"), (:date, "Georgian"), (:provenance, "pawned")]
}

test "a date isn't lost because its clause has another" {
  expect impossibilities("Mary Hale, 1850, until about 1852; sold to John Orr, 1848").size == 1
  expect impossibilities("sold to John Orr, 1600", date: "after 1660, before 1670").size == 1
}

// Each card has a first stage in 1880, and can't have reached its last one before `last`.
table Stages    | maker: Str           | date: Str                               | last: Int {
  date_column   | ""                   | "designed 1880, cast 1925"              | 1925
  reversed      | ""                   | "cast 1925; designed 1880"              | 1925
  trailing      | ""                   | "1925 (cast), 1880 (designed)"          | 1925
  vague         | ""                   | "1880, cast about 1925"                 | 1920
  bounded       | ""                   | "1880, cast after 1925, before 1930"    | 1925
  doubtful      | ""                   | "1880; possibly cast 1925"              | 1925
  makers        | "designed by Ann Lee, 1880, cast by Tom Lee, Paris, 1925" | "" | 1925
  both_columns  | "Ann Lee, 1880-1930" | "cast 1925"                             | 1925
  no_role       | ""                   | "designed 1880; 1925"                   | 1880
  before_a_role | ""                   | "1925, designed 1880"                   | 1880
  rejected      | ""                   | "1880-1930; not cast 1925"              | 1880
}

test "nobody has an object before every stage of its making, though it may be on order" {
  stages = each(Stages.all)
  for (wording, event) in [
    ("sold to John Orr, WHEN", "7/acquisition/1"),
    ("sold at Christie's, WHEN", "7/acquisition/1"),
    ("possibly John Orr, by WHEN", "7/ownership/1"),
    ("John Orr, 1890-WHEN", "7/ownership/1"),
    ("John Orr, until WHEN", "7/ownership/1"),
    ("commissioned by John Orr, 1870-WHEN", "7/ownership/1"),
    ("commissioned by John Orr, WHEN", ""),
  ] {
    for year in [1900, 1919, 1920, 1924, 1925] {
      provenance = wording.replace("WHEN", "{year}")
      card = Card { id: "7", maker: stages.maker, date: stages.date, provenance }
      history = read_history(sample_phrases(), card)
      began_by = if wording.contains("1890") { 1890 } else { year }
      is_too_soon = began_by < stages.last and not event.is_empty()

      expect findings_for(card, history)
          .filter(finding => finding.kind is :impossible)
          .map(finding => finding.events.join(" "))
        == if is_too_soon { ["7/making {event}"] } else { [] }
      if is_too_soon {
        for occasion in [Occasion.making, :start(0), :end(0)] {
          expect history.date(occasion).range == history.date(occasion).written
        }
      }
    }
  }
}

test "an event that's before several stages is reported once" {
  date = "designed 1880, cast 1925, decorated 1930"
  expect impossibilities("sold to John Orr, 1870", date: date)
    == ["an acquisition (1870 at the latest) can't follow the making (1880 at the earliest)"]
  expect impossibilities("John Orr, until 1900", date: date) == [
    "the start of an ownership (1900 at the latest) can't follow the making (1930 at the earliest)",
  ]
}
