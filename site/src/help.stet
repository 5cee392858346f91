import widgets/shortcuts
import ./controls { TitledDialog }
import ./keys

pub view Help(on.close) {
  <TitledDialog heading="How to play" on.close={on.close()}>
    <p>
      <strong>"Spell a word in the 1950s. "</strong>
      "Between decades a letter falls off, two get swapped, or a decorator adds an S. "
      "The colored threads show where each letter goes."
    </p>
    <p>
      <strong>"Light all five rooms. "</strong>
      "A lamp comes on when its wall shows a word from the game's list. "
      "The same word may appear twice. A key glows if it would make a word in the selected room."
    </p>
    <p>
      <strong>"Make a few repairs. "</strong>
      "Select a letter in a later room, and choose what to recarve it into. "
      "That carries forward, but never back. "
      "You get as many repairs as one of the game's own solutions needs."
    </p>
    <p>
      <strong>"Change your mind freely. "</strong>
      "Erase takes a repair back. "
      "If you change the past so that a repaired letter is no longer there, "
      "the repair is refunded."
    </p>
    <details class="wide-only">
      <summary>"Keys"</summary>
      <shortcuts.Sheet commands={keys.commands}/>
    </details>
  </TitledDialog>
}
