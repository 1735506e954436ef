// An animal's DNA test results. At each marker it has two values, one from each parent.

// These are six of ISAG's standard markers for cattle. `example` shows the size of a usual value.
pub table Marker | label: Str | example: Int {
  bm1824         | "BM1824"   | 182
  bm2113         | "BM2113"   | 133
  eth10          | "ETH10"    | 217
  eth225         | "ETH225"   | 148
  inra23         | "INRA23"   | 206
  tgla227        | "TGLA227"  | 89
}

// A value is the length of a piece of DNA, which labs report in up to three digits.
pub type Allele = Int where 1 <= it <= 999, "Enter 1 to 999."

expect Allele.of(each(1, 999)) is not none
expect Allele.of(each(0, 1000)) is none

// A lab can't tell which value came from which parent, so their order means nothing.
pub data Pair { first: Allele, second: Allele }

pub fn Pair.has(self, value: Int) -> Bool { @first == value or @second == value }

// Having a field for each marker means that none can be left out, or given twice.
pub data Profile {
  bm1824: Pair,
  bm2113: Pair,
  eth10: Pair,
  eth225: Pair,
  inra23: Pair,
  tgla227: Pair,
}

pub fn Profile.at(self, marker: Marker) -> Pair {
  match marker {
    :bm1824 => @bm1824
    :bm2113 => @bm2113
    :eth10 => @eth10
    :eth225 => @eth225
    :inra23 => @inra23
    :tgla227 => @tgla227
  }
}

// Unlike `==`, this ignores the order within each pair.
pub fn Profile.is_same_as(self, other: Profile) -> Bool {
  Marker.all.all(marker => {
    (mine, theirs) = (@at(marker), other.at(marker))
    mine == theirs or mine == Pair { first: theirs.second, second: theirs.first }
  })
}
