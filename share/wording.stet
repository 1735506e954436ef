// What a name, an estancia, a lab report or a reason may hold. Their types can't say this, since
// text that was saved before the rule has to stay.
import calls
import unicode

// A reason is prose, which may have tabs and line breaks. The others are each one line.
pub type Form = line | prose

pub fn is_readable(text: Str, form: Form) -> Bool {
  first_forbidden(text, form) is none and has_letter_or_digit(text)
}

pub fn check(text: Str, form: Form, field: Str) {
  claim succeeds == is_readable(text, form)

  if first_forbidden(text, form) is some(c) {
    code = "U+{u32(c).hex(4).upper_ascii()}"
    message = "This holds a hidden control character, {code}. Clear it, and type it again."
    fail calls.invalid(message, field: field)
  }

  if not has_letter_or_digit(text) {
    fail calls.invalid("Include a letter or a digit.", field: field)
  }
}

// This is for prose that the app writes, which may quote an old name.
pub fn without_forbidden(text: Str) -> Text {
  var kept = ""
  for c in text.chars {
    if not is_forbidden(c, :prose) { kept.push_char(c) }
  }

  kept
}

fn first_forbidden(text: Str, form: Form) -> Char? {
  for c in text.chars {
    if is_forbidden(c, form) { return c }
  }

  none
}

// These are the control characters, and the marks that change the direction of what follows.
table is_forbidden(c: Char, form: Form) -> Bool {
  '\t' or '\n' or '\r'                      | :prose     => false
  '\u{0}'..='\u{1f}' or '\u{7f}'..='\u{9f}' | _          => true
  '\u{202a}'..='\u{202e}' or '\u{2066}'..='\u{2069}' | _ => true
  _                                         | _          => false
}

fn has_letter_or_digit(text: Str) -> Bool {
  for c in text.chars {
    // Unicode counts these as letters, but they're drawn as nothing.
    if c is '\u{115f}' | '\u{1160}' | '\u{3164}' | '\u{ffa0}' { continue }
    if unicode.is_letter(c) or unicode.is_digit(c) { return true }
  }

  false
}
