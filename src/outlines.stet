// Finds the few lines of a long list that may match a name or a path, without trying the others.

// What a pattern says outside its wildcards.
pub type Outline = exactly(Text) | containing(List<Text>)

const wildcards = ascii_set("*?")

pub fn Outline.new(pattern: Str) -> Outline {
  if pattern.find_in(wildcards) is none { return :exactly(pattern) }
  :containing(pattern.split_in(wildcards).filter(piece => piece != "").map(piece => "{piece}"))
}

pub fn Outline.fits(self, text: Str) -> Bool {
  match self {
    :exactly(whole) => text == whole
    :containing(pieces) => pieces.all(piece => text.contains(piece))
  }
}

// A clue is a run of bytes from one of an outline's pieces. Longer ones would be rarer, but each
// size that's in use has to be looked up at every place in a text.
const longest_clue = 4

// Each line's number is filed under its whole text, or else under one clue.
pub type Index {
  buckets: List<List<Int>>,
  has_whole_texts: Bool = false,
  clue_sizes: List<Size> = [],
}
  claim @buckets.size > 0

pub fn Index.new(line_count: Size) -> Index {
  Index { buckets: List.filled(4 * line_count + 1, []) }
}

fn slot(bytes: [u8], slot_count: Int) -> Int {
  proved require slot_count > 0
  claim 0 <= result < slot_count

  var hash: u32 = 2166136261  // This is FNV-1a.
  for byte in bytes { hash = (hash ^ u32(byte)) *% 16777619 }
  Int(hash) % slot_count
}

pub fn Index.add(edit self, number: Int, outline: Outline) {
  match outline {
    :exactly(whole) => {
      @buckets[slot(whole, @buckets.size)].push(number)
      @has_whole_texts = true
    }
    :containing(pieces) => {
      clue = @best_clue(pieces)
      @buckets[slot(clue, @buckets.size)].push(number)
      @clue_sizes.push_unique(clue.size)
    }
  }
}

// Takes the emptiest bucket, so that what many lines share, such as .png, leads to few of them.
fn Index.best_clue(self, pieces: [Text]) -> List<u8> {
  clues = pieces.flat_map(piece => {
    size = min(piece.size, longest_clue)
    List.filled_by(piece.size - size + 1, start => copy piece.bytes[start..start + size])
  })

  clues.min_by(clue => (@buckets[slot(clue, @buckets.size)].size, -clue.size)) else []
}

// Returns the number of each line whose outline fits the text, and perhaps of some others.
pub fn Index.candidates(self, text: [u8]) -> List<Int> {
  var numbers = List<Int>()
  if @has_whole_texts { numbers.extend(@buckets[slot(text, @buckets.size)]) }
  for size in @clue_sizes {
    for start in 0..text.size - size + 1 {
      numbers.extend(@buckets[slot(text[start..start + size], @buckets.size)])
    }
  }

  numbers
}
