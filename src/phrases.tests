fn list_of(rows: Str) -> Phrases { read_phrases("phrase,kind,value\n" + rows) }

fn refusal(rows: Str) -> Text {
  _ = list_of(rows) catch e { return e.message }
  "accepted"
}

test "the longest phrase wins, whatever its case and spacing" {
  phrases = list_of("sold,method,sale\nsold privately to,to,sale\n")
  expect phrases.find(words.split("SOLD  privately\nto Orr"), 0)
    == Found { meaning: :transfer(:to, :sale), end: 3 }
  expect phrases.find(words.split("sold privately"), 0) == Found { meaning: :method(:sale), end: 1 }
  expect phrases.find(words.split("soldier"), 0) is none
}

test "a phrase may mean one thing in a date and another elsewhere" {
  phrases = list_of("after,relation,\nafter,date-after,\nAfter,date-after,\n")
  expect phrases.find(words.split("after"), 0)?.meaning == :relation("after")
  expect phrases.find_in_date(words.split("after"), 0)?.meaning == :after
}

test "a mistake in the list is refused, with its line" {
  expect refusal("maybe,doubt,possible\nMaybe,filler,")
    == "line 3: \"Maybe\" is already listed with another meaning"
  expect refusal("maybe,doubt,{each("certain", "unconfirmed", "")}")
    == "line 2: the value must be probable, attributed, possible or rejected"
  expect refusal("maybe,dout,possible") == "line 2: \"dout\" isn't a kind of phrase"
  expect refusal(each("maybe,filler,possible", "estate sale,estate-sale,sale"))
    == "line 2: the value must be blank for this kind"
  expect refusal(",filler,") == "line 2: the phrase is blank"
  expect refusal("{each("Steen (?)", ";", ".")},party,")
    == "line 2: a phrase can't contain ? or ; or be just a full stop"
  expect refusal(each("won by,to,lottery", "from whom won,whom,lottery"))
    .starts_with("line 2: the value must be one of sale, gift")
  expect refusal("Smarch,date-month,13") == "line 2: the value must be a number from 1 to 12"
  expect refusal("late,date-part,{each("60", "70-60", "0-101")}")
    == "line 2: the value must be a range of percentages, such as 0-50"
}
