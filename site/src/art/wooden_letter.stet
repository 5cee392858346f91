// The alphabet, cut from wood. Each letter is a thick stroke, so it looks the same without any
// font.
import ../accident { Letter }

// These fit a box that's 60 wide and 72 high.
table outline(letter: Letter) -> Str {
  'A'  => "M12 59 30 12 48 59M19 45H41"
  'B'  => "M16 35H31C47 35 47 12 31 12H16V59H33C51 59 51 35 31 35"
  'C'  => "M46 18C34 5 12 13 12 36S34 66 46 53"
  'D'  => "M15 12H26C55 12 55 59 26 59H15Z"
  'E'  => "M45 12H16V59H45M16 35H39"
  'F'  => "M46 12H17V59M17 36H39"
  'G'  => "M45 17C32 5 11 14 11 36 11 65 48 67 48 39H34"
  'H'  => "M14 12V59M46 12V59M14 35H46"
  'I'  => "M30 12V59M19 12H41M19 59H41"
  'J'  => "M28 12H43V44C43 63 17 64 15 47"
  'K'  => "M15 12V59M45 12 16 40M27 31 46 59"
  'L'  => "M18 12V59H46"
  'M'  => "M10 59 12 12 30 43 48 12 50 59"
  'N'  => "M14 59V12L46 59V12"
  'O'  => "M30 12C5 12 5 59 30 59S55 12 30 12Z"
  'P'  => "M16 59V12H31C52 12 52 40 31 40H16"
  'Q'  => "M29 12C4 12 4 58 29 58S54 12 29 12ZM34 44 50 61"
  'R'  => "M16 59V12H31C50 12 50 38 31 38H16M32 38 46 59"
  'S'  => "M44 17C34 7 15 12 16 24 17 38 45 31 45 47 45 61 23 63 14 53"
  'T'  => "M12 12H48M30 12V59"
  'U'  => "M14 12V41C14 65 46 65 46 41V12"
  'V'  => "M12 12 30 59 48 12"
  'W'  => "M8 12 18 59 30 26 42 59 52 12"
  'X'  => "M14 12 46 59M46 12 14 59"
  'Y'  => "M13 12 30 37 47 12M30 37V59"
  else => "M15 12H45L15 59H46"
}

// It's painted in the color `--paint`.
pub view WoodenLetter(letter: Letter) {
  <path class="shadow" d={outline(letter)} transform="translate(3.5 5.5)"/>
  <path class="edge" d={outline(letter)} transform="translate(1.8 2.8)"/>
  <path class="face" d={outline(letter)}/>
  <path class="shine" d={outline(letter)} transform="translate(-1.6 -1.8)"/>
}
