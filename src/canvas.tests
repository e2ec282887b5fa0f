// The widths are as Chromium draws them, in Liberation Sans of 12 pixels. Arial's are the same.
table Sample        | text: Str                          | plain: F64 | bold: F64 {
  capitals          | "ABCDEFGHIJKLMNOPQRSTUVWXYZ"       | 211.4      | 214.7
  letters           | "abcdefghijklmnopqrstuvwxyz"       | 152.7      | 168.0
  digits            | "0123456789"                       | 66.7       | 66.7
  signs             | "№5—6 @ 50% & Ø150"                | 125.1      | 125.8
  accented_capitals | "ÀÄÅÆÇÉÑÖØŒÜ"                      | 100.7      | 102.7
  accented          | "àäåæçéñöøœüß"                     | 89.4       | 92.0
  greek_capitals    | "ΑΒΓΔΕΖΗΘΙΚΛΜΝΞΟΠΡΣΤΥΦΧΨΩ"         | 193.3      | 196.9
  greek             | "αβγδεζηθικλμνξοπρστυφχψω"         | 154.9      | 167.7
  cyrillic_capitals | "АБВГДЕЖЗИЙКЛМНОПРСТУФХЦЧШЩЪЫЬЭЮЯ" | 276.9      | 287.2
  cyrillic          | "абвгдежзийклмнопрстуфхцчшщъыьэюя" | 221.3      | 242.6
}

test "a text's width isn't underestimated, in any of these alphabets" {
  sample = each(Sample.all)
  expect Font.small.width(sample.text) >= sample.plain
  expect Font.name.width(sample.text) >= sample.bold
}
