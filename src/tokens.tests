import ./samples { sample_phrases }

// `rows` are added to the example list.
fn first_token(note: Str, field: Field = :provenance, rows: Str = "") -> Token {
  list = sample_phrases(rows)
  Source { phrases: list, note, words: words.split(note), field }.token(0)
}

test "a token keeps what its phrase meant" {
  expect first_token("the").kind == :skipped(:filler)
  expect first_token("thence").kind == :skipped(:then)
  expect first_token("owned by").kind == :skipped(:owner)
  expect first_token("owned by", :maker).kind == :phrase(:owner)
  expect first_token("acquired by").kind == :phrase(:to_owner)
  expect first_token("estate sale").kind == :phrase(:estate_sale)
}

test "a date remembers the words of ownership that it begins with" {
  token = first_token(each("acquired by 1900", "collection of 1900"))
  expect token.kind is :date(_) and token.is_about_owning
  expect not first_token("by 1900").is_about_owning
}

test "a date or a longer skipped phrase remembers a then phrase inside it" {
  note = each("then 1900", "1890 and then 1900", "and then owned by")
  token = first_token(note, rows: "and then owned by,owner,")
  expect token.span.end == note.size and token.says_then
  expect not first_token("1890 and 1900").says_then
}

test "an estate sale that only begins an unsold phrase is an ordinary sale" {
  token = first_token("estate sale, bought in 1900", rows: `"estate sale, bought in",unsold,`)
  expect token.kind == :phrase(:transfer(:through, :sale))
}
