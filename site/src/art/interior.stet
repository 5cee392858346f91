// Everything in the nursery but the sign. The window, the lamp and the bear stay through the years,
// while the wallpaper and the furniture change around them. The floor is at y = 96.
import ../decade { Decade }
import ./furniture { Furniture }
import ./wallpaper { Wallpaper }

pub view Interior(decade: Decade, is_lit: Bool) {
  <svg
    class="interior in-{decade.name}"
    class.lit={is_lit}
    viewBox="0 0 720 108"
    preserveAspectRatio="xMidYMid slice"
    aria-hidden="true"
  >
    <Wallpaper decade={decade}/>
    <rect y="88" width="720" height="6" fill="#fbf1dc"/>
    <rect class="carpet" y="94" width="720" height="14"/>
    <path d="M0 0H720V4H0ZM0 94H720V96H0Z" fill="#0002"/>
    <SashWindow age={Int(decade)}/>
    <g transform="translate(0 5)">
      <Furniture decade={decade}/>
      <Bear age={Int(decade)}/>
      <Lamp/>
    </g>
    <rect class="darkness" width="720" height="108"/>
  </svg>
}

// The tree outside grows with each decade.
view SashWindow(age: Int) {
  <g transform="translate(84 16)">
    <rect width="52" height="56" fill="#27306b"/>
    <circle cx="37" cy="11" r="4" fill="#fff3c4"/>
    <path d="M20 56V{46 - 4 * age}" stroke="#8a6038" stroke-width={2 + age}/>
    <circle cx="20" cy={44 - 4 * age} r={5 + 3 * age} fill="#4c9160"/>
    <path d="M0 0H52V56H0ZM0 28H52M-5 57H57" fill="none" stroke="#fbf1dc" stroke-width="3"/>
    <path class="fabric" d="M-7 -4H12Q11 22 0 36L4 62H-7ZM59 -4H40Q41 22 52 36L48 62H59Z"/>
    <path d="M-10 -4H62" stroke="#6f4423" stroke-width="3" stroke-linecap="round"/>
  </g>
}

view Lamp() {
  <g transform="translate(165 0)">
    <g class="glow" fill="#fff3b8">
      <circle cy="42" r="44" opacity="0.22"/>
      <circle cy="42" r="28" opacity="0.35"/>
      <path d="M-15 52H15L36 98H-36Z" opacity="0.35"/>
    </g>
    <path d="M0 52V95M-8 95H8" stroke="#6f4423" stroke-width="3" stroke-linecap="round"/>
    <path d="M-9 31H9L15 52H-15Z" fill="#fff6cf" stroke="#c9975a"/>
    <path class="fabric" d="M-15 50H15V54H-15ZM-9 30H9V33H-9Z"/>
  </g>
}

// Over the years he slumps, is patched, and loses an eye.
view Bear(age: Int) {
  <g transform="translate(560 96) rotate({3 * age})" fill="#a96f3b">
    <ellipse cy="-12" rx="11" ry="12"/>
    <circle cy="-30" r="10"/>
    <path
      d="M-8 -38h0M8 -38h0M-9 -18-14 -11M9 -18 14 -11M-6 -4H-13M6 -4H13"
      stroke="#a96f3b"
      stroke-width="8"
      stroke-linecap="round"
    />
    <path d="M0 -26h0M0 -11V-8" stroke="#ecc995" stroke-width="9" stroke-linecap="round"/>
    <path d="M-4 -32h0M0 -27h0" stroke="#2b1808" stroke-width="2.8" stroke-linecap="round"/>
    <path d="M-6 -23 6 -17V-23L-6 -17Z" fill="#d23c35"/>
    if age >= 2 { <rect x="2" y="-14" width="7" height="7" fill="#5c8fc7"/> }
    if age >= 3 {
      <path d="M2.5 -33.5l3 3m0 -3-3 3" stroke="#2b1808"/>
    } else {
      <circle cx="4" cy="-32" r="1.4" fill="#2b1808"/>
    }
  </g>
}
