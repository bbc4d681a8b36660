// Reads the text of a file that a spreadsheet saved.

// Windows-1252 differs from Latin-1 in these characters.
const windows_characters: List<(Text, Text)> = [
  ("\u{80}", "€"),
  ("\u{82}", "‚"),
  ("\u{83}", "ƒ"),
  ("\u{84}", "„"),
  ("\u{85}", "…"),
  ("\u{86}", "†"),
  ("\u{87}", "‡"),
  ("\u{88}", "ˆ"),
  ("\u{89}", "‰"),
  ("\u{8a}", "Š"),
  ("\u{8b}", "‹"),
  ("\u{8c}", "Œ"),
  ("\u{8e}", "Ž"),
  ("\u{91}", "‘"),
  ("\u{92}", "’"),
  ("\u{93}", "“"),
  ("\u{94}", "”"),
  ("\u{95}", "•"),
  ("\u{96}", "–"),
  ("\u{97}", "—"),
  ("\u{98}", "˜"),
  ("\u{99}", "™"),
  ("\u{9a}", "š"),
  ("\u{9b}", "›"),
  ("\u{9c}", "œ"),
  ("\u{9e}", "ž"),
  ("\u{9f}", "Ÿ"),
]

// Excel saves a CSV as UTF-8 or as Windows-1252. Returns none for a workbook, or another binary
// file.
pub fn decode(bytes: [u8]) -> Text? {
  if bytes.has(0) { return none }
  text = if bytes.utf8() is some(utf8) { Text(utf8) } else { from_windows(bytes) }
  with_plain_line_ends(text.trim_prefix("\u{feff}"))
}

pub fn with_plain_line_ends(text: Str) -> Text { text.replace("\r\n", "\n").replace("\r", "\n") }

fn from_windows(bytes: [u8]) -> Text {
  var text = Text.from_latin1(bytes)
  for (code, character) in windows_characters { text = text.replace(code, character) }
  text
}

expect decode("\u{feff}Brontë\r\nEliot\rWoolf") == "Brontë\nEliot\nWoolf"
expect decode([0x42, 0xeb, 0x92, 0x73]) == "Bë’s"
expect decode([0x50, 0x4b, 3, 4, 0]) is none
expect decode([0x95, 0x20, 0x84, 0x45, 0x93, 0x99, 0x20, 0x80, 0x35]) == "• „E“™ €5"

test "every character of Windows-1252 is read as one that can be seen" {
  byte = u8(each(0x80..0xa0))
  is_unused = byte is 0x81 | 0x8d | 0x8f | 0x90 | 0x9d
  expect is_unused or decode([byte])?.char_list().all(c => Int(c) > 0xff) == true
}
