// The built-in word list. Any word in it lights a room, but the game only builds its own solutions
// from the everyday ones, so that no house depends on an obscure word.

pub const shortest = 3
pub const longest = 5

const everyday_text: Str = embed "words/everyday.txt"
const rarer_text: Str = embed "words/rarer.txt"

const everyday = WordList(everyday_text)
const rarer = WordList(rarer_text)

type WordList { words: Set<Text> }
  // So no word has the "_" that stands for a bare peg.
  claim every word in @words { is_capitals(word) }

fn is_capitals(text: Str) -> Bool { text.bytes.all(byte => byte is 'A'..='Z') }

// This runs during the build, which a stray character therefore stops.
fn WordList.new(text: Str) -> WordList {
  var words = Set<Text>()
  for word in text.words() {
    if not is_capitals(word) { panic("a listed word is all capitals") }
    words.add(word)
  }

  WordList { words }
}

pub spec fn is_listed(text: Str) -> Bool { everyday.words.has(text) or rarer.words.has(text) }

pub fn is_word(text: Str) -> Bool {
  claim result == is_listed(text)
  claim if result { is_capitals(text) }

  everyday.words.has(text) or rarer.words.has(text)
}

pub fn is_everyday(text: Str) -> Bool { everyday.words.has(text) }

// The words that a solution may use.
pub type Vocabulary = everyday | listed

pub fn Vocabulary.has(self, word: Str) -> Bool {
  match self {
    :everyday => is_everyday(word)
    :listed => is_word(word)
  }
}

pub fn Vocabulary.of_size(self, size: Int) -> List<Text> {
  claim every word: Text { result.has(word) == (@has(word) and word.size == size) }

  match self {
    :everyday => everyday.of_size(size)
    :listed => of_size(size)
  }
}

// The everyday words come first.
pub fn of_size(size: Int) -> List<Text> {
  claim every word: Text { result.has(word) == (is_listed(word) and word.size == size) }

  everyday.of_size(size) + rarer.of_size(size)
}

fn WordList.of_size(self, size: Int) -> List<Text> {
  claim every word in result { @words.has(word) and word.size == size }
  claim every word in @words { word.size != size or result.has(word) }

  var found = List<Text>()
  for word in @words {
    if word.size == size { found.push(word) }
  }

  found
}
