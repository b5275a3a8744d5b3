import ./dividing
import ./samples { sample_phrases }

fn items_of(text: Str) -> List<Item> {
  read_items(text, dividing.split(sample_phrases(), text, :provenance)[0], :provenance)
}

fn shown(text: Str) -> Text {
  items = items_of(text) catch e { return e.reason }
  items
    .map(item => match item.content {
      :name(name) => if name.is_listed { "[{name.text}]" } else { "<{name.text}>" }
      :place(name) => "@{name.text}"
      :date(_) => "date"
      :phrase(_) => "phrase"
    })
    .join(" ")
}

test "a listed name takes the list's spelling" {
  expect shown("probably sold to REMBRANDT, Amsterdam, 1650, lot 145")
    == "phrase [Rembrandt van Rijn] @Amsterdam date"
  expect shown("Mary Hale of London") == "[Mary Hale] @London"
}

test "words that stand together are one name" {
  name = each(
    "Mrs. J.-L. van der Berg",
    "Jan Steen the Younger",
    "Purportedly Jan Steen",
    "Museum of London",
    "John and Mary Orr, Jr.",
    "Orr & Co.",
    "May Morris",
    "Ann Le",
  )

  expect shown(name) == "<{name}>"
}

test "a period in brackets after a name is a lifetime" {
  life = Life { born: days.years(1790, 1790), died: days.years(1860, 1860) }
  expect items_of("Ann Lee (1790-1860)").map(item => item.content)
    == [Content.name(Name { text: "Ann Lee", is_listed: false, life })]
  expect shown("Ann Lee, 1790-1860") == "<Ann Lee> date"
  expect shown("Ann Lee, Bath (1790-1860)") == "<Ann Lee> @Bath date"
}

test "a date of birth or death belongs to the name before it" {
  life = Life { born: Range {}, died: days.years(1860, 1860) }
  expect items_of(each("Ann Lee (d. 1860)", "Ann Lee, died 1860")).map(item => item.content)
    == [Content.name(Name { text: "Ann Lee", is_listed: false, life })]
  expect shown("her son (b. 1820)") == "can't tell whose life date it gives"
  expect shown("B. D. Lee, 1860") == "<B. D. Lee> date"
}

test "what isn't understood is named" {
  expect shown("swapped for 40 guineas")
    == `not in the phrase list, or not a date: "swapped", "for", "40", "guineas"`
  expect shown(each("Ann Lee (Bath", "Ann Lee) (Bath")) == "its brackets don't match"
}
