// Each decade has one thing on the left of the room, and one on the right. Each is drawn upward
// from the floor, which is at y = 0.
import ../decade { Decade }

pub view Furniture(decade: Decade) {
  <g transform="translate(40 96)" stroke-linecap="round" stroke-linejoin="round">
    match decade {
      :fifties => <RockingHorse/>
      :sixties => <Rocket/>
      :seventies => <SpaceHopper/>
      :eighties => <Robot/>
      :nineties => <InflatableChair/>
    }
  </g>
  <g transform="translate(596 96)" stroke-linecap="round" stroke-linejoin="round">
    match decade {
      :fifties => <Crib/>
      :sixties => <Sideboard><RecordPlayer/></Sideboard>
      :seventies => <Sideboard><LavaLampAndPlant/></Sideboard>
      :eighties => <Sideboard><BoomBox/></Sideboard>
      :nineties => <Sideboard><Computer/></Sideboard>
    }
  </g>
}

view RockingHorse() {
  <path d="M-17 -29Q-27 -30 -26 -16M9 -36 14 -51" fill="none" stroke="#6f4423" stroke-width="5"/>
  <path d="M-11 -24-17 -5M9 -24 16 -5" stroke="#fffaf0" stroke-width="5"/>
  <path d="M-11 -27H9L17 -46 25 -41" fill="none" stroke="#fffaf0" stroke-width="12"/>
  <path d="M-8 -34H5V-27A6 6 0 0 1 -8 -27Z" fill="#d23c35"/>
  <path d="M-28 -9Q0 7 28 -9" fill="none" stroke="#d23c35" stroke-width="4"/>
  <circle cx="19" cy="-46" r="1.4" fill="#2b1808"/>
}

view Rocket() {
  <path d="M-9 -26-20 -10V0L-7 -10H7L20 0V-10L9 -26Z" fill="#d23c35"/>
  <path d="M0 -64Q20 -42 8 -8H-8Q-20 -42 0 -64" fill="#dfe9f2" stroke="#7c93a8"/>
  <path d="M0 -65Q7 -58 10 -49H-10Q-7 -58 0 -65" fill="#d23c35"/>
  <circle cy="-35" r="5.5" fill="#63c1e0" stroke="#38566e" stroke-width="2"/>
}

view SpaceHopper() {
  <path d="M-6 -40-10 -55M6 -40 10 -55" stroke="#cf3620" stroke-width="6"/>
  <circle cy="-22" r="22" fill="#cf3620"/>
  <path d="M-7 -30v4M7 -30v4M-11 -17Q0 -6 11 -17" fill="none" stroke="#fff0d0" stroke-width="3"/>
}

view Robot() {
  <path
    d="M-7 -16V-3H-11M7 -16V-3H11M-14 -34-22 -22M14 -34 23 -44"
    fill="none"
    stroke="#596583"
    stroke-width="6"
  />
  <path d="M0 -55V-63" stroke="#596583" stroke-width="2"/>
  <rect x="-14" y="-39" width="28" height="25" rx="3" fill="#94a3c4"/>
  <rect x="-10" y="-56" width="20" height="16" rx="3" fill="#94a3c4"/>
  <path d="M-5 -49H5M0 -63h0M-7 -21h0" stroke="#f2356f" stroke-width="4"/>
  <path d="M-7 -31H7M0 -21h0M7 -21h0" stroke="#fbe35a" stroke-width="4"/>
}

view InflatableChair() {
  <rect x="-22" y="-50" width="44" height="42" rx="16" fill="#a9e04c"/>
  <rect x="-26" y="-18" width="52" height="18" rx="9" fill="#83c431"/>
  <path d="M-24 -26V-16M24 -26V-16" stroke="#bdee67" stroke-width="14"/>
  <path d="M-13 -39Q-11 -44 -5 -44M-10 -12H4" fill="none" stroke="#fffc" stroke-width="2.5"/>
}

view Crib() {
  <path d="M70 -101V-70M54 -62V-70H86V-60" fill="none" stroke="#6f4423"/>
  <path d="M54 -60h0M86 -58h0" stroke="#f2b53a" stroke-width="8"/>
  <rect x="4" y="-24" width="102" height="11" rx="4" fill="#fffaf0"/>
  <path d="M36 -13V-26Q70 -36 104 -25V-13Z" fill="#ef8f98"/>
  for bar in 1..10 {
    <path d="M{11 * bar} -44V-12" stroke="#c8935a" stroke-width="2.5"/>
  }
  <path d="M0 -52V-1M110 -52V-1M0 -44H110M0 -12H110" stroke="#a9713c" stroke-width="4.5"/>
}

// Whatever is inside the tag stands on top.
view Sideboard(children: view()) {
  <path d="M12 -8 8 -1M98 -8 102 -1" stroke="#4d2c14" stroke-width="3.5"/>
  <rect y="-29" width="110" height="22" rx="2" fill="#6f4423"/>
  <path d="M4 -25H53V-11H4ZM57 -25H106V-11H57Z" fill="#96602f"/>
  <path d="M25 -18h7M78 -18h7" stroke="#f0cf8a" stroke-width="2.5"/>
  <g transform="translate(0 -29)">children()</g>
}

view RecordPlayer() {
  <rect
    x="4"
    y="-36"
    width="42"
    height="26"
    rx="3"
    fill="#fbf1dc"
    stroke="#1f8a8a"
    stroke-width="3"
  />
  <rect x="2" y="-11" width="46" height="11" rx="2" fill="#1f8a8a"/>
  <path d="M9 -13H35M42 -13V-19L29 -16" fill="none" stroke="#26202b" stroke-width="2.5"/>
  <circle cx="88" cy="-14" r="8.5" fill="#f7c948" stroke="#26202b" stroke-width="10"/>
  <rect x="58" y="-28" width="28" height="28" fill="#e04f7a"/>
  <circle cx="72" cy="-14" r="7" fill="none" stroke="#fff8e6" stroke-width="3"/>
}

view LavaLampAndPlant() {
  <path d="M15 -41H23L29 -15H9Z" fill="#6b2a8c"/>
  <path d="M19 -33h0M17 -21h4" stroke="#ff8fb0" stroke-width="6"/>
  <path d="M16 -47H22L23 -41H15ZM9 -15H29L23 -7 28 0H10L15 -7Z" fill="#eef0f2" stroke="#7a6f70"/>
  <path
    d="M72 -14Q66 -36 52 -22M72 -14Q78 -36 94 -20M72 -14Q70 -32 63 -36M72 -14Q74 -32 82 -36"
    fill="none"
    stroke="#35682c"
    stroke-width="4.5"
  />
  <path d="M61 -16H83L80 0H64Z" fill="#fbf1dc"/>
}

view BoomBox() {
  <path d="M12 -28V-34H58V-28M6 -28 22 -50" fill="none" stroke="#596583" stroke-width="2"/>
  <rect x="2" y="-28" width="66" height="28" rx="3" fill="#2f2c44"/>
  for x in [15, 55] {
    <circle cx={x} cy="-12" r="8" fill="#171526" stroke="#f2579a" stroke-width="2.5"/>
  }
  <path d="M28 -16H42V-7H28ZM10 -25H60V-23H10Z" fill="#6fe3dd"/>
  <rect x="82" y="-19" width="19" height="19" rx="2" fill="#171526"/>
  <path d="M83 -18h5v5h-5ZM95 -12h5v5h-5ZM89 -6h5v5h-5Z" fill="#ee4b3e"/>
  <path d="M89 -18h5v5h-5ZM89 -12h5v5h-5ZM83 -6h5v5h-5Z" fill="#fbe35a"/>
  <path d="M95 -18h5v5h-5ZM83 -12h5v5h-5ZM95 -6h5v5h-5Z" fill="#45b8f0"/>
}

view Computer() {
  <path
    d="M4 -42H48V-8H32V-3H42V-1H10V-3H20V-8H4ZM60 -36H80V-1H60Z"
    fill="#eee5cf"
    stroke="#eee5cf"
    stroke-width="2"
  />
  <rect x="8" y="-38" width="36" height="26" rx="2" fill="#0f8484"/>
  <rect x="16" y="-32" width="21" height="14" fill="#d5d5d5"/>
  <rect x="16" y="-33" width="21" height="4" fill="#1b2a99"/>
  <path d="M64 -30H76M64 -24H76M70 -9h0" stroke="#8f866f" stroke-width="2.5"/>
  <path d="M90 -2H105M88 -6H103" stroke="#b0399a" stroke-width="3"/>
}
