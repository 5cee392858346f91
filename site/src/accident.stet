// What history does to a row of wooden letters between one decade and the next.

pub type Letter = u8 where 'A' <= it <= 'Z'

// Pegs are counted from 0, on the left.
pub type Accident = fall(peg: Size) | swap(left: Size, right: Size) | add_s(peg: Size)

// Whether the pegs that it touches are on a wall of this size.
pub fn Accident.fits(self, size: Size) -> Bool {
  match self {
    :fall(peg) => peg < size
    :swap(left, right) => left < right < size
    :add_s(peg) => peg <= size
  }
}

pub fn Accident.size_after(self, size: Size) -> Int {
  if not @fits(size) { return size }
  match self {
    :fall(_) => size - 1
    :swap(_, _) => size
    :add_s(_) => size + 1
  }
}

// Where the letter on `peg` ends up, or none if it falls off.
pub fn Accident.destination(self, peg: Size) -> Int? {
  match self {
    :fall(fallen) => if peg == fallen { none } else if peg > fallen { peg - 1 } else { peg }
    :swap(left, right) => if peg == left { right } else if peg == right { left } else { peg }
    :add_s(added) => if peg >= added { peg + 1 } else { peg }
  }
}

// A bare peg is none, and moves just as a letter does.
pub fn Accident.apply(self, letters: [Letter?]) -> List<Letter?> {
  claim result.size == @size_after(letters.size)
  claim if @fits(letters.size) {
    match self {
      :fall(peg) => result == letters[..peg] + letters[peg + 1..]
      :swap(left, right) => result[left] == letters[right] and result[right] == letters[left]
      :add_s(peg) => result[peg] == some('S')
    }
  }

  // No other letter is lost or altered, and each is where `destination` says.
  claim if @fits(letters.size) {
    every peg in 0..letters.size {
      if @destination(peg) is some(moved) { result[moved] == letters[peg] }
    }
  }

  var after: List<Letter?> = letters
  if not @fits(letters.size) { return after }
  match self {
    :fall(peg) => after.remove(peg)
    :swap(left, right) => after.swap(left, right)
    :add_s(peg) => after.insert(peg, 'S')
  }

  after
}

// The text has a character for each peg: its letter, or "_" if it's bare.
pub spec fn spells(text: Str, letters: [Letter?]) -> Bool {
  text.size == letters.size and every peg, letter in letters {
    if letter is some(byte) { text[peg] == byte } else { text[peg] == '_' }
  }
}

pub fn spelling(letters: [Letter?]) -> Text {
  claim spells(result, letters)

  var text = ""
  for letter in letters {
    text.push(if letter is some(byte) { byte } else { '_' })
  }

  text
}

// Anything but a capital stands for a bare peg.
pub fn letters_of(text: Str) -> List<Letter?> { text.bytes.map(byte => Letter.of(byte)) }
