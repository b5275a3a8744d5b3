// The example phrase list, for the tests of other modules.
import ./phrases { Phrases }

pub const phrase_list: [u8] = embed "../examples/phrases.csv"

pub fn sample_phrases() -> Phrases {
  phrases.read_phrases(phrase_list.utf8() else panic("the example is UTF-8")) catch e {
    panic("{e.message}")
  }
}
