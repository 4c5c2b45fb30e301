import ./helpers { airline, request }

fn entry(shape: Str, effect: Effect, reply: Str) -> QuestionEntry {
  QuestionEntry { request: shape, effect, replies: [reply] }
}

fn catalog_of(take questions: List<QuestionEntry>, echo: Str = `ECHO {marker}`) -> Catalog {
  compile(CatalogFile { echo: EchoEntry { request: echo, reply: `SAID {marker}` }, questions })
}

test "only a declared question is a request" {
  expect airline().request("status ba117")?.effect == :harmless
  expect airline().request("BOOK BA117 SMITH")?.effect == :changes
  expect airline().request(each("", "STATUS", "DELETE BA117", "STATUS BA1\rBOOK")) is none
}

test "a request that fits a harmless entry and a change is a change, with either's reply" {
  var questions: List<QuestionEntry> = [
    entry("GATE ...", :harmless, "AT #"),
    entry("GATE * SET #", :changes, "DONE"),
  ]
  if each(false, true) { questions.reverse() }
  catalog = catalog_of(questions)
  expect catalog.request("GATE BA117")?.effect == :harmless
  expect catalog.request("GATE BA117 SET 4") is some(both)
    and both.effect == :changes
    and both.accepts("AT 4")
    and both.accepts("DONE")
}

test "an entry has to say whether it changes something, and what its reply looks like" {
  file =
    helpers.airline_json.replace(each(`"effect": "changes",`, `"# SEATS", "NO SUCH FLIGHT"`), "")
  expect json.try_decode<CatalogFile>(file.utf8_lossy()) is none
}

test "a reply has to repeat the words that its shape names" {
  expect request("STATUS ba1").accepts("FLT BA1 ON TIME")
  expect request("STATUS ba1").accepts("NO SUCH FLIGHT")
  expect not request("STATUS ba1").accepts("FLT BA2 ON TIME")
  expect not request("STATUS ba1").accepts("12 SEATS")
}

test "a clerk's word is never taken for a wildcard" {
  expect not request("STATUS {each("*", "...", "#", `{flight}`)}").accepts("FLT 2 ON TIME")
}

test "a host's line is read by its shape" {
  expect airline().reading("FLT BA1 ON TIME") == :reply
  expect airline().reading("NOTICE CLOSING AT 2300") == :notice
  expect airline().reading("FLT BA1 DIVERTED TO LGW") == :reply_or_notice
  expect airline().reading(each("", "@@#!", "12 SEATS\rFULL")) == :undeclared
}

test "an echo is written and read as declared, and no clerk may ask for one" {
  catalog = catalog_of([entry("...", :harmless, "...")], echo: `SAY {marker} NOW`)
  expect catalog.echo_of("M1") == "SAY M1 NOW"
  expect catalog.echoed_word("SAID M1") is some(word) and word == "M1"
  expect catalog.echoed_word("SAY M1 NOW") is none
  expect catalog.request("say M1 now") is none
}

test "an echo needs its marker, and a reply can only name its request's words" {
  expect catalog_of([], echo: each("ECHO", `ECHO {x}`, `{x} {marker}`)) fails BadShape { .. }
  expect catalog_of([entry(`A {flight}`, :harmless, `B {fligth}`)]) fails BadShape { .. }
}
