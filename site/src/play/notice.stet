// A hint, or the reason for a refusal. It shows in place of the usual advice, until a move or a
// change of selection takes it away.
import ../bulb { Topic }

// It has a topic if it's a hint.
pub data Notice { text: Text, topic: Topic? }

pub var shown: Notice? = none

pub fn show(text: Str, topic: Topic? = none) { @shown = Notice { text, topic } }

pub fn clear() { @shown = none }
