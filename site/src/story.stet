// What the family says about each accident.
import ./accident { Accident }
import ./sign { Room }

const ordinals: List<Text> = ["1st", "2nd", "3rd", "4th", "5th"]

pub fn effect(accident: Accident) -> Text {
  match accident {
    :fall(peg) => "{ordinals[peg]} letter falls off"
    :swap(left, right) => "{ordinals[left]} and {ordinals[right]} swap"
    :add_s(0) => "S added in front"
    :add_s(_) => "S added at the end"
  }
}

// `room` is the decade that the accident ends.
pub table cause(room: Room, accident: Accident) -> Str {
  0 | :fall(0)    => "A door slams in a gale"
  0 | :fall(_)    => "A hula hoop gets away"
  0 | :swap(0, _) => "Nanny dusts without her glasses"
  0 | :swap(_, _) => "The twins find a stepladder"
  0 | :add_s(_)   => "The decorator has a spare"
  1 | :fall(0)    => "Everyone does the Twist"
  1 | :fall(_)    => "A toy rocket misses the moon"
  1 | :swap(0, _) => "The babysitter is a poet"
  1 | :swap(_, _) => "Rehung after band practice"
  1 | :add_s(_)   => "A decorator wants more swing"
  2 | :fall(0)    => "Roller skates, indoors"
  2 | :fall(_)    => "A pet rock learns to fly"
  2 | :swap(0, _) => "Dad rehangs it by lava lamp"
  2 | :swap(_, _) => "A disco party goes too far"
  2 | :add_s(_)   => "A decorator finds curves groovy"
  _ | :fall(0)    => "The boom box goes to eleven"
  _ | :fall(_)    => "Someone tries breakdancing"
  _ | :swap(0, _) => "A puzzle-cube champion visits"
  _ | :swap(_, _) => "The cat denies everything"
  _ | :add_s(_)   => "A decorator says more is more"
}
