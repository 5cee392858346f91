// The roof, whose dormers, chimney and string of bulbs come alive when the whole house is lit.

const bulb_count = 16

pub view Roof(name: Str, number: Int, is_lit: Bool) {
  <svg
    class="roof"
    class.lit={is_lit}
    viewBox="0 0 744 104"
    role="img"
    aria-label="{name}, {number} Memory Lane"
  >
    <Chimney/>
    <pattern id="tiles" width="24" height="24" patternUnits="userSpaceOnUse">
      <rect class="tile" width="24" height="24"/>
      <path
        d="M0 0C0 15 24 15 24 0M-12 12C-12 27 12 27 12 12 12 27 36 27 36 12"
        fill="none"
        stroke="#0003"
        stroke-width="1.5"
      />
    </pattern>
    <path d="M64 34H680L760 100H-16Z" fill="url(#tiles)"/>
    <path class="gable" d="M372 6 540 100H204Z"/>
    <path class="beam" d="M64 34H318M426 34H680M204 100 372 6 540 100M-16 101H760"/>
    for x in [150, 594] { <Dormer x={x}/> }
    <text class="address" x="372" y="50">"No. {number}"</text>
    <text class="name" x="372" y="76">{name}</text>
    for index in 0..bulb_count { <Bulb index={index}/> }
  </svg>
}

view Chimney() {
  for puff in 0..3 {
    <circle class="smoke" cx="650" cy="6" r="8" style.--turn={puff}/>
  }
  <path class="gable" d="M634 40V16H630V8H670V16H666V40Z"/>
}

view Dormer(x: Int) {
  <g transform="translate({x} 46)">
    <path class="pane" d="M-16 36V14A16 16 0 0 1 16 14V36Z"/>
    <path class="frame" d="M-16 36V14A16 16 0 0 1 16 14V36ZM0 -2V36M-16 17H16"/>
  </g>
}

view Bulb(index: Int) {
  <g transform="translate({12 + 48 * index} 88)" style.--turn={index}>
    <path d="M-24 0Q0 12 24 0" fill="none" stroke="#17121c" stroke-width="1.5"/>
    <ellipse class="bulb" cy="11" rx="4.5" ry="6"/>
  </g>
}
