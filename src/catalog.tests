import ./helpers { airline }

test "only a declared question is a request" {
  expect airline().request("status ba117")?.effect == :harmless
  expect airline().request("BOOK BA117 SMITH")?.effect == :changes
  expect airline().request(each("", "STATUS", "DELETE BA117", "STATUS BA1\rBOOK")) is none
}

test "a request that fits a harmless entry and a change is a change" {
  var questions: List<QuestionEntry> = [
    QuestionEntry { request: "GATE ...", effect: :harmless },
    QuestionEntry { request: "GATE * SET #", effect: :changes },
  ]
  if each(false, true) { questions.reverse() }
  catalog = compile(CatalogFile { questions })
  expect catalog.request("GATE BA117")?.effect == :harmless
  expect catalog.request("GATE BA117 SET 4")?.effect == :changes
}

test "an entry has to say whether it changes something" {
  expect json.try_decode<CatalogFile>(`{"questions": [{"request": "A"}]}`) is none
}
