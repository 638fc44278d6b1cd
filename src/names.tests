import json

// Letters, spaces, controls, zero-width characters, line separators and marks of direction.
const samples: List<Char> = "a\u{5e1} \t\n\0\u{1b}\u{7f}\u{85}\u{a0}\u{ad}\u{200b}\u{200e}\u{200f}\u{2028}\u{202e}\u{2066}\u{feff}".char_list()

fn expect_true_verdict(text: Str) {
  verdict: Text = {
    _ = json.decode<Name>(json.encode(Text(text)))
    "accepted"
  } catch e {
    "{e}"
  }

  if text.is_blank() {
    expect verdict == "must be a line of text that isn't blank"
  } else if text.char_list().any(c => Int(c) < 32 or c.is_unsafe_to_print()) {
    expect verdict == "has an invisible or control character"
  } else {
    expect verdict == "accepted"
  }
}

test "a name is refused only for a fault that it has" (text: Text) { expect_true_verdict(text) }

test "so is one that mixes letters, spaces and characters that can't be seen" (picks: List<u8>) {
  var text = ""
  for pick in picks { text.push_char(samples[pick % samples.size]) }
  expect_true_verdict(text)
}
