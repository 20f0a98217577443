expect preview("one\ntwo") == `"one\ntwo"`
expect preview(concat(["a\\n\r\n", [0, 255], "é"])) == `"a\\n\r\n\x00\xffé"`
expect preview([0xe2, 0x80, 0xae, 0x7f, '\t']) == `"\xe2\x80\xae\x7f\t"`
expect preview(`"�"`) == `""�""`
expect preview(" ".repeat(70) + "word") == "\"{" ".repeat(60)}\"..."
expect preview(List.filled(61, u8(0))) == "\"{`\x00`.repeat(60)}\"..."
expect preview("x".repeat(61)) == "\"{"x".repeat(60)}\"..."
expect not preview([27, '[', '2', 'J']).has(27)
expect preview("x" + "é".repeat(30)) == "\"x{"é".repeat(29)}\"..."
expect preview(concat(["caf", [233]])) == `"caf"...`

// Joined in any order, these make escapes, their look-alikes, and whole and broken characters.
table Piece   | bytes: List<u8> {
  backslash   | ['\\']
  n           | ['n']
  r           | ['r']
  t           | ['t']
  hex         | ['x', '0', '0']
  quote       | ['"']
  dots        | ['.', '.', '.']
  line_break  | [10]
  carriage    | [13]
  tab         | [9]
  zero        | [0]
  invalid     | [0xff]
  lead        | [0xc3]
  tail        | [0x85]
  replacement | [0xef, 0xbf, 0xbd]
  direction   | [0xe2, 0x80, 0xae]
}

// Returns the bytes that a preview stands for, and whether it says that more follow.
fn read_back(printed: Str) -> (List<u8>, Bool) {
  quoted = printed.trim_suffix("...")
  var bytes = List<u8>(), rest = quoted.bytes[1..quoted.size - 1]
  while not rest.is_empty() {
    (byte, size): (u8, Int) = match rest {
      ['\\', '\\', ..] => ('\\', 2)
      ['\\', 'n', ..] => (10, 2)
      ['\\', 'r', ..] => (13, 2)
      ['\\', 't', ..] => (9, 2)
      ['\\', 'x', ..] => (u8(rest[2..4].parse_digits(16) else panic("not hex")), 4)
      else => (rest[0], 1)
    }

    bytes.push(byte)
    rest = rest[size..]
  }

  (bytes, quoted.size < printed.size)
}

// So two previews are alike only if the bytes that they show are.
test "a preview is safe to print, and its bytes can be read back from it" (
  pieces: List<Piece>,
  others: List<u8>,
) {
  passage = pieces.flat_map(piece => piece.bytes) + others
  shown = passage.first_items(60).trim_partial_char()
  expect read_back(preview(passage)) == (copy shown, shown.size < passage.size)
  expect not preview(passage).chars.any(char => char.is_unsafe_to_print())
}
