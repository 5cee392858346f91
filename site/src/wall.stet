// One room's wall: the letters that history left there, and the repairs made to them.
import ./accident { Letter, spelling }
import ./words

// `found` is the letter that the decade began with, and `repair` is what it was recarved into.
pub data Peg { found: Letter?, repair: Letter? = none }
  where repair is none or (found is not none and repair != found)

pub fn Peg.letter(self) -> Letter? {
  if @repair is none { @found } else { @repair }
}

pub data Wall { pegs: List<Peg> }

pub fn Wall.found(self) -> List<Letter?> { @pegs.map(peg => peg.found) }

pub fn Wall.letters(self) -> List<Letter?> { @pegs.map(peg => peg.letter()) }

pub fn Wall.text(self) -> Text {
  claim every word: Text {
    if @shows(word) { result == word }
  }

  spelling(@letters())
}

pub fn Wall.is_full(self) -> Bool { @pegs.all(peg => peg.found is not none) }

// Each peg has the word's next letter, after any repair, and so none is bare.
pub spec fn Wall.shows(self, word: Str) -> Bool {
  word.size == @pegs.size and every index, peg in @pegs {
    peg.found is some(found) and word[index] == (peg.repair else found)
  }
}

pub spec fn Wall.shows_listed_word(self) -> Bool {
  any word: Text { words.is_listed(word) and @shows(word) }
}

pub fn Wall.is_lit(self) -> Bool {
  claim result == @shows_listed_word()

  words.is_word(@text())
}

pub fn Wall.repair_count(self) -> Int { @pegs.count(peg => peg.repair is not none) }

// This wall after its past has changed, so that it now begins with `letters`.
pub fn Wall.inheriting(self, letters: [Letter?]) -> Wall {
  claim result.found() == letters
  claim keeps_surviving_repairs(self, result)
  claim result.repair_count() <= @repair_count() by { repairs_dont_grow(@pegs, result.pegs) }

  Wall { pegs: List.filled_by(letters.size, index => @peg_inheriting(index, letters[index])) }
}

fn Wall.peg_inheriting(self, index: Int, found: Letter?) -> Peg {
  if @pegs.get(index) is some(peg) and peg.found == found { peg } else { Peg { found } }
}

// A repair stays if the letter that it was made to is still there. There are no other repairs.
pub spec fn keeps_surviving_repairs(before: Wall, after: Wall) -> Bool {
  every index in 0..after.pegs.size {
    if index < before.pegs.size and after.pegs[index].found == before.pegs[index].found {
      after.pegs[index].repair == before.pegs[index].repair
    } else {
      after.pegs[index].repair is none
    }
  }
}

pub spec fn adds_no_repair(before: [Peg], after: [Peg]) -> Bool {
  every index in 0..after.size {
    after[index].repair is none or (index < before.size and before[index].repair is not none)
  }
}

pub proof fn repairs_dont_grow(before: [Peg], after: [Peg]) {
  require adds_no_repair(before, after)
  claim after.count(peg => peg.repair is not none) <= before.count(peg => peg.repair is not none)

  if after.size > 0 { repairs_dont_grow(before[min(1, before.size)..], after[1..]) }
}
