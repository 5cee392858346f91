import ./samples { history }

fn cart() -> Sign { Sign.showing(history, ["CART"]) }

expect Sign(history).texts() == ["____", "___", "___S", "___S", "___"]
expect cart().texts() == ["CART", "ART", "ARTS", "RATS", "RAT"] and cart().is_lit()

test "a repair ripples forward and not back" {
  var sign = cart()
  sign.put(Spot { room: 2, peg: 1 }, 'N')
  expect sign.texts() == ["CART", "ART", "ANTS", "NATS", "NAT"]
  expect sign.repairs() == [Repair { spot: Spot { room: 2, peg: 1 }, was: 'R', now: 'N' }]
  expect not sign.is_lit()
}

test "a repair outlasts a change to another letter, but not to its own" {
  var sign = cart()
  sign.put(Spot { room: 3, peg: 0 }, 'B')
  sign.put(Spot { room: 0, peg: 3 }, 'D')
  expect sign.texts() == ["CARD", "ARD", "ARDS", "BADS", "BAD"]
  sign.put(Spot { room: 0, peg: 2 }, each(none, some('S')))
  expect sign.repair_count() == 0
}

test "a bare peg can't be repaired, but the decorator's S can" {
  var sign = Sign(history)
  sign.put(Spot { room: 2, peg: 0 }, 'A')
  sign.put(Spot { room: 2, peg: 3 }, 'Y')
  expect sign.texts()[2] == "___Y" and sign.repair_count() == 1
}

// With so few pegs and letters, generated changes often land on the same letter.
type Index = Int where 0 <= it <= 3
type Key = Int where 0 <= it <= 3
type Mishap = fall(Index) | swap(Index, Index) | add_s(Index)

data Change { room: Room, peg: Index, key: Key }

fn Mishap.accident(self) -> Accident {
  match self {
    :fall(peg) => :fall(peg)
    :swap(a, b) => :swap(min(a, b), max(a, b))
    :add_s(peg) => :add_s(peg)
  }
}

fn model_accident(accident: Accident, text: Str) -> Text {
  match accident {
    :fall(at) if at < text.size => "{text[..at]}{text[at + 1..]}"
    :swap(a, b) if a < b < text.size =>
      "{text[..a]}{text[b..b + 1]}{text[a + 1..b]}{text[a..a + 1]}{text[b + 1..]}"
    :add_s(at) if at <= text.size => "{text[..at]}S{text[at..]}"
    else => text
  }
}

fn with_byte(text: Str, at: Int, byte: u8) -> Text { "{text[..at]}{Char(byte)}{text[at + 1..]}" }

// Replays the whole history from the first word, and drops each repair whose letter isn't there.
fn model_replay(first: Str, accidents: [Accident], edit repairs: List<Repair>) -> List<Text> {
  var texts: List<Text> = [first]
  for room in 1..5 {
    var text = model_accident(accidents[room - 1], texts[room - 1])
    repairs.retain(it => it.spot.room != room or text[it.spot.peg] == it.was)
    for repair in repairs {
      if repair.spot.room == room { text = with_byte(text, repair.spot.peg, repair.now) }
    }

    texts.push(text)
  }

  texts
}

test "a sign agrees with a list of repairs that's replayed from the start" (
  a: Mishap,
  b: Mishap,
  c: Mishap,
  d: Mishap,
  changes: List<Change>,
) {
  accidents = [a, b, c, d].map(mishap => mishap.accident())
  var first = "ABSA", repairs = List<Repair>()
  var sign = Sign.showing(History { size: 4, accidents }, [first])
  var texts = model_replay(first, accidents, edit repairs)
  for change in changes {
    spot = Spot { room: change.room, peg: change.peg }
    key = "ABS_"[change.key]
    sign.put(spot, Letter.of(key))

    repairs.retain(it => it.spot != spot)
    if spot.room == 0 {
      first = with_byte(first, spot.peg, key)
    } else if spot.peg < texts[spot.room].size {
      was = model_accident(accidents[spot.room - 1], texts[spot.room - 1])[spot.peg]
      if was != '_' and key != '_' and key != was { repairs.push(Repair { spot, was, now: key }) }
    }

    texts = model_replay(first, accidents, edit repairs)
    expect sign.texts() == texts
    expect sign.repairs() == repairs.sorted_by(it => (it.spot.room, it.spot.peg))
    expect sign.repair_count() == repairs.size
  }
}
