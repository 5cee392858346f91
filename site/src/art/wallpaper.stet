import ../decade { Decade }

pub view Wallpaper(decade: Decade) {
  <pattern id="paper-{Int(decade)}" width="44" height="44" patternUnits="userSpaceOnUse">
    match decade {
      :fifties => <Starbursts/>
      :sixties => <Daisies/>
      :seventies => <Rings/>
      :eighties => <Squiggles/>
      :nineties => <MoonAndStars/>
    }
  </pattern>
  <rect width="720" height="108" fill="url(#paper-{Int(decade)})"/>
}

view Starbursts() {
  <rect width="44" height="44" fill="#b5e0cd"/>
  <path d="M11 3V19M3 11H19M7 7 15 15M15 7 7 15" stroke="#6fae9b"/>
  <circle cx="11" cy="11" r="2" fill="#ef8f98"/>
  <path d="M33 25Q34 32 38 33 34 34 33 41 32 34 28 33 32 32 33 25" fill="#fbf6e2"/>
}

view Daisies() {
  <rect width="44" height="44" fill="#f8d260"/>
  for petal in 0..6 {
    <ellipse cx="13" cy="7" rx="3" ry="4.5" fill="#fff8e6" transform="rotate({60 * petal} 13 13)"/>
  }
  <circle cx="13" cy="13" r="3.2" fill="#ee7f2d"/>
  <circle cx="35" cy="35" r="4" fill="#f2978a"/>
}

view Rings() {
  <rect width="44" height="44" fill="#f3cd8e"/>
  <circle cx="22" cy="22" r="21" fill="#eca652"/>
  <circle cx="22" cy="22" r="14" fill="#df8038"/>
  <circle cx="22" cy="22" r="7" fill="#b4602f"/>
}

view Squiggles() {
  <rect width="44" height="44" fill="#fbd9e6"/>
  <path d="M3 13 8 6 12 13 17 6 21 13" fill="none" stroke="#48c2c0" stroke-width="2"/>
  <path d="M28 26 39 30 30 38Z" fill="#f8cb3f"/>
  <path d="M9 30 14 37M34 10h0" stroke="#9a78d6" stroke-width="3" stroke-linecap="round"/>
}

view MoonAndStars() {
  <rect width="44" height="44" fill="#86aeea"/>
  <path d="M13 4A7.5 7.5 0 1 0 19 15 7 7 0 0 1 13 4" fill="#fff0ae"/>
  <path d="M33 27l1.6 4 4.2 .3-3.2 2.8 1 4.1-3.6-2.2-3.6 2.2 1-4.1-3.2-2.8 4.2-.3Z" fill="#e0fbcf"/>
  <path d="M34 9h0M10 34h0" stroke="#fff" stroke-width="2" stroke-linecap="round"/>
}
