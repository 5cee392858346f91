// What the tests of the rules share.
import ./sign { History }

// CART lights it with no repairs, as CART, ART, ARTS, RATS and RAT.
pub const history = History { size: 4, accidents: [:fall(0), :add_s(3), :swap(0, 1), :fall(3)] }
