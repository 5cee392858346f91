fn after(accident: Accident, text: Str) -> Text { spelling(accident.apply(letters_of(text))) }

test after {
  :fall(0), "CART"    => "ART"
  :fall(2), "CART"    => "CAT"
  :fall(3), "CART"    => "CAR"
  :swap(0, 1), "CAT"  => "ACT"
  :swap(0, 3), "DEAL" => "LEAD"
  :add_s(0), "TOP"    => "STOP"
  :add_s(3), "TOP"    => "TOPS"
  :swap(0, 2), "T__"  => "__T"
  :fall(3), "CAT"     => "CAT"
  :fall(0), ""        => ""
}
