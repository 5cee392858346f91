// The night behind the house. When the house is lit, the neighbors wake and there are fireworks.
import random

const width = 1600

data Star { x: Int, y: Int, radius: F64 }

const stars = scatter_stars(90)

fn scatter_stars(count: Size) -> List<Star> {
  var rng = random.new(1950)
  List.filled_by(count, _ => Star {
    x: rng.below(width),
    y: rng.below(760),
    radius: 0.5 + rng.float(),
  })
}

const roof_heights = [84, 122, 70, 104, 134, 78, 112, 90, 126, 74, 108]

const fireworks = [
  (470, 110), (1510, 170), (130, 90), (1540, 520), (720, 50), (60, 420), (1330, 50),
]

pub view Sky(is_lit: Bool) {
  <svg
    class="sky"
    class.lit={is_lit}
    viewBox="0 0 {width} 1000"
    preserveAspectRatio="xMidYMax slice"
    aria-hidden="true"
  >
    for index, star in stars key index {
      <circle cx={star.x} cy={star.y} r={star.radius} fill="#fff8"/>
    }
    if is_lit {
      for turn, (x, y) in fireworks key turn { <Firework x={x} y={y} turn={turn}/> }
    }
    for index, height in roof_heights key index { <Neighbor x={150 * index - 20} height={height}/> }
    <rect y="976" width={width} height="24" fill="#11132c"/>
  </svg>
}

view Firework(x: Int, y: Int, turn: Int) {
  <g transform="translate({x} {y})">
    <g class="firework" style.--turn={turn}>
      for ray in 0..15 {
        <path d="M0 30V58M0 70V76M9 48v3" transform="rotate({24 * ray})"/>
      }
    </g>
  </g>
}

view Neighbor(x: Int, height: Int) {
  <g transform="translate({x} {1000 - height})">
    <path d="M0 0H-8L62 -44 94 -24V-44H108V-15L132 0H124V{height}H0Z" fill="#1d1c42"/>
    <path class="windows" d="M26 14H42V36H26ZM82 14H98V36H82Z"/>
  </g>
}
