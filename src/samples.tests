// The example phrase list and its museum, for the tests of other modules.
import ./parties { Name }
import ./phrases { Phrases }

const phrase_file: [u8] = embed "../examples/phrases.csv"
pub const phrase_list: Text = phrase_file.utf8() else panic("the example is UTF-8")
pub const eastwick = Name { text: "Eastwick Museum", is_listed: true }

// `rows` are added to the list.
pub fn sample_phrases(rows: Str = "") -> Phrases {
  phrases.read_phrases(phrase_list + rows) catch e { panic("{e.message}") }
}

// The list as it was before it had this kind of phrase.
pub fn without_kind(kind: Str) -> Text {
  phrase_list.lines().filter(row => not row.contains(",{kind},")).join("\n")
}

// An older list, which doesn't have the kinds `unsold` and `auctioneer`.
pub const list_without_auctions = without_kind("unsold").replace(",auctioneer,", ",party,")
