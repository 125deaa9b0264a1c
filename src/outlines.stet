// Finds the few lines of a long list that may match a name or a path, without trying the others.

// What a pattern says outside its wildcards.
pub type Outline = exactly(Text) | containing(List<Text>)

const wildcards = ascii_set("*?")

pub fn Outline.new(pattern: Str) -> Outline {
  if pattern.find_in(wildcards) is none { return :exactly(pattern) }
  :containing(pattern.split_in(wildcards).filter(piece => piece != "").map(piece => "{piece}"))
}

pub fn Outline.fits(self, text: Str) -> Bool {
  match self {
    :exactly(whole) => text == whole
    :containing(pieces) => pieces.all(piece => text.contains(piece))
  }
}

// A clue is a run of bytes from one of an outline's pieces. Longer ones would be rarer, but each
// size that's in use has to be looked up at every place in a text.
const longest_clue = 4

// Each line's number is filed under its whole text, or else under one clue.
pub type Index {
  buckets: List<List<Int>>,
  has_whole_texts: Bool = false,
  clue_sizes: List<Size> = [],
}
  claim @buckets.size > 0

// A search of this text comes to this number.
pub spec fn Index.finds(self, number: Int, text: [u8]) -> Bool {
  (@has_whole_texts and @has_filed(number, text)) or any size in @clue_sizes {
    any start in 0..text.size - size + 1 { @has_filed(number, text[start..start + size]) }
  }
}

spec fn Index.has_filed(self, number: Int, key: [u8]) -> Bool {
  @buckets[slot(key, @buckets.size)].has(number)
}

pub spec fn Index.has(self, number: Int) -> Bool {
  any bucket in @buckets { bucket.has(number) }
}

pub fn Index.new(line_count: Size) -> Index {
  claim every number: Int { not result.has(number) }

  Index { buckets: List.filled(4 * line_count + 1, []) }
}

fn slot(bytes: [u8], slot_count: Int) -> Int {
  proved require slot_count > 0
  claim 0 <= result < slot_count

  var hash: u32 = 2166136261  // This is FNV-1a.
  for byte in bytes { hash = (hash ^ u32(byte)) *% 16777619 }
  Int(hash) % slot_count
}

pub fn Index.add(edit self, number: Int, outline: Outline) {
  claim every text: Text {
    if outline.fits(text) { @finds(number, text) }
  }

  claim every other: Int, text: Text {
    if (old self).finds(other, text) { @finds(other, text) }
  }

  claim every other: Int {
    if @has(other) { other == number or (old self).has(other) }
  }

  match outline {
    :exactly(whole) => {
      @buckets[slot(whole, @buckets.size)].push(number)
      @has_whole_texts = true
    }
    :containing(pieces) => {
      clue = @best_clue(pieces)
      @buckets[slot(clue, @buckets.size)].push(number)
      @clue_sizes.push_unique(clue.size)
      prove every text: Text {
        if outline.fits(text) { @finds(number, text) }
      } by {
        if not clue.is_empty() {
          spec piece = pieces.first_where(piece => piece.bytes.contains(clue)) else ""
          contains_is_transitive(text, piece, clue)
        }

        clue_is_found(self, number, clue, text)
      }
    }
  }
}

// Takes the emptiest bucket, so that what many lines share, such as .png, leads to few of them.
fn Index.best_clue(self, pieces: [Text]) -> List<u8> {
  claim result.is_empty() or any piece in pieces { piece.bytes.contains(result) }

  clues = pieces.flat_map(piece => {
    size = min(piece.size, longest_clue)
    List.filled_by(piece.size - size + 1, start => copy piece.bytes[start..start + size])
  })

  clues.min_by(clue => (@buckets[slot(clue, @buckets.size)].size, -clue.size)) else []
}

// Returns the number of each line whose outline fits the text, and perhaps of some others.
pub fn Index.candidates(self, text: [u8]) -> List<Int> {
  claim every number: Int {
    if @finds(number, text) { result.has(number) }
  }

  claim every number in result { @has(number) }

  var numbers = List<Int>()
  if @has_whole_texts { numbers.extend(@buckets[slot(text, @buckets.size)]) }
  for size in @clue_sizes {
    for start in 0..text.size - size + 1 {
      numbers.extend(@buckets[slot(text[start..start + size], @buckets.size)])
    }
  }

  numbers
}

proof fn contains_is_transitive(text: [u8], piece: [u8], clue: [u8]) {
  require text.contains(piece), piece.contains(clue)
  claim text.contains(clue)
}

proof fn clue_is_found(index: Index, number: Int, clue: [u8], text: [u8]) {
  require index.has_filed(number, clue), index.clue_sizes.has(clue.size), text.contains(clue)
  claim index.finds(number, text)
}
