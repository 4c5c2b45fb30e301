import ./helpers { airline, request }

fn parsed(line: [u8]) -> Command? { parse(airline(), line) }

test "a line is a command just if its first word is RELAY" {
  expect is_command(each("RELAY", "relay x", " \tRelay\tONCE"))
  expect not is_command(each("", " ", "RELAYS", "RELAY-1 A", "STATUS RELAY"))
}

test "command words and references ignore case, and the request is kept as it was typed" {
  words = "book  Ba1\tAnn "
  expect parsed(" relay\tOnce  a-1 \t {words}")
    == :once(Once { reference: "A-1", words: words.bytes, request: request(words) })
  expect parsed("Relay outcome a-1 ") == :outcome("A-1")
  expect parsed("Relay checked a-1") == :checked("A-1")
  expect parsed("Relay cancel a-1") == :cancel("A-1")
}

test "a reference has 1 to 32 characters" {
  size = each(0..40)
  expect (parsed("RELAY OUTCOME {"A".repeat(size)}") is not none) == (1 <= size <= 32)
}

test "a reference has only ASCII letters, digits and hyphens" {
  byte = u8(each(0..256))
  expect (parsed(concat(["RELAY OUTCOME A", [byte], "1"])) is not none)
    == (byte.is_letter() or byte.is_digit() or byte == '-')
}

test "a command with a word wrong, missing or left over is malformed" {
  rest = each("", "HELLO A1", "ONCE", "OUTCOME", "OUTCOME A1 A2")
  expect parsed("RELAY {rest}") is none
  expect parsed("RELAY {each("DOUBT", "DOUBT 1 2", "CHECKED", "CHECKED A_1", "CHECKED A1 A2")}")
    is none
  expect parsed("RELAY {each("CANCEL", "CANCEL A_1", "CANCEL A1 A2")}") is none
}

test "a place in the doubt list is any word of digits but zero" {
  expect parsed("relay doubt {each("7", "007", "7".pad_start(40, '0'))}") == :doubt(7)
  expect parsed("RELAY DOUBT {"9".repeat(40)}") == :doubt(Int.max_value())
  expect parsed("RELAY DOUBT {each("0", "0".repeat(40), "-1", "+1", "1.0", "1_0", "A1")}") is none
}

test "only a change that the catalog allows can be asked for once" {
  text = each("STATUS BA1", "ECHO 1", "BOOK BA1", "BOOK BA1 MÜLLER", "RELAY ONCE A2 BOOK BA1 ANN")
  expect parsed("RELAY ONCE A1 {text}") is some(:once(once)) and once.request is none
  expect parsed("RELAY {each("ONCE A1", "ONCE BOOK BA1 ANN")}") is some(:once(short))
    and short.request is none
}

test "a control character doesn't separate a command's words" {
  expect parsed(each("RELAY\rOUTCOME A1", "RELAY ONCE A1\rBOOK BA1 ANN")) is none
}
