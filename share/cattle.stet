// How an animal is described, whether it's a founder or a calf. A form shows the message that
// follows each `where`.
import time
import ./markers { Profile }

pub type Name = Text
  where not it.is_blank() and it.char_count() <= 60, "Enter a name of up to 60 characters."

pub type EarTag = Text
  where is_ear_tag(it), "Enter up to 20 letters and digits. Spaces and hyphens are fine."

pub table Sex | label: Str {
  bull        | "Bull"
  cow         | "Cow"
}

// What an animal of this sex is to its calf. A column would change the saved type.
pub table Sex.role_label(self) -> Str {
  :bull => "Sire"
  :cow  => "Dam"
}

pub fn Sex.role(self) -> Text { @role_label().lower_ascii() }

// The limit catches a year that was typed with two digits.
pub type BirthDate = time.Date where it.year >= 1900, "Enter the year in full."

expect BirthDate.of(time.Date.parse("1900-01-01") else never) is not none
expect BirthDate.of(time.Date.parse("1899-12-31") else never) is none

pub type LabReport = Text
  where not it.is_blank() and it.char_count() <= 60,
    "Enter the report's number, in up to 60 characters."

pub data Particulars {
  name: Name,
  tag: EarTag,
  sex: Sex,
  born: BirthDate,
  estancia: Name,
  lab_report: LabReport,
  profile: Profile,
}

fn is_ear_tag(text: Str) -> Bool {
  text.size <= 20
    and text.bytes.all(byte => byte is 'a'..='z' | 'A'..='Z' | '0'..='9' | ' ' | '-')
    and not tag_key(text).is_empty()
}

// People write the same tag in several ways, so tags are compared by this.
pub fn tag_key(tag: Str) -> Text {
  claim result == tag.upper_ascii().bytes.filter(byte => byte != ' ').filter(byte => byte != '-')

  proof replacing_with_nothing_filters(tag.upper_ascii().bytes, ' ')
  proof replacing_with_nothing_filters(tag.upper_ascii().replace(" ", "").bytes, '-')
  tag.upper_ascii().replace(" ", "").replace("-", "")
}

proof fn replacing_with_nothing_filters(text: [u8], unwanted: u8) {
  claim text.replace([unwanted], []) == text.filter(byte => byte != unwanted)

  at = text.find_bytes([unwanted]) else return
  replacing_with_nothing_filters(text[at + 1..], unwanted)
}

expect tag_key(" lm-204 a") == "LM204A"
expect EarTag.of("LM 204-a") is not none
expect EarTag.of(each("", " - ", "LM·204", "123456789012345678901")) is none

// An animal's number in the herd book, as it's printed.
pub fn book_number(number: Int) -> Text { "HB {number.zero_pad(4)}" }

// Names needn't be unique, so this is how a sentence or a link refers to an animal.
pub fn title(name: Str, number: Int) -> Text { "{name} ({book_number(number)})" }

expect title("Pampero", 1) == "Pampero (HB 0001)"
