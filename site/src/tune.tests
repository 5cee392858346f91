import ./samples { history }

fn pitches(before: Str, after: Str) -> List<Int> {
  tune_for(Sign.showing(history, [before]), Sign.showing(history, [after])).map(note => note.pitch)
}

test pitches {
  "CA", "CAR"    => []
  "CAR", "CARD"  => [0, 7, 9]  // The last two walls are RADS and RAD.
  "XAR", "XART"  => [2, 4, 7, 9]
  "XART", "CART" => [0, 0, 0, 7, 7, 9, 9, 7]
  "CART", "DART" => []
}
