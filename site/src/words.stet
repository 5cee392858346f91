// The built-in word list. Any word in it lights a room, but the game only builds its own solutions
// from the everyday ones, so that no house depends on an obscure word.

pub const shortest = 3
pub const longest = 5

const everyday_text: Str = embed "words/everyday.txt"
const rarer_text: Str = embed "words/rarer.txt"

const everyday = read_words(everyday_text)
const rarer = read_words(rarer_text)

fn read_words(text: Str) -> Set<Text> {
  var found = Set<Text>()
  for word in text.words() { found.add(word) }
  found
}

pub fn is_word(text: Str) -> Bool { everyday.has(text) or rarer.has(text) }

pub fn is_everyday(text: Str) -> Bool { everyday.has(text) }

// The everyday words come first.
pub fn of_size(size: Int) -> List<Text> {
  var found = List<Text>()
  for word in everyday {
    if word.size == size { found.push(word) }
  }

  for word in rarer {
    if word.size == size { found.push(word) }
  }

  found
}
