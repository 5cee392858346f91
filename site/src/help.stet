import widgets/shortcuts
import ./controls { TitledDialog }
import ./keys

pub view Help(on.close) {
  <TitledDialog heading="How to play" on.close={on.close()}>
    <p>
      <strong>"Spell a word in the 1950s. "</strong>
      "Between decades a letter falls off, two get swapped, or a decorator adds an S. "
      "The colored threads show where each letter goes."
    </p>
    <p>
      <strong>"Light all five rooms. "</strong>
      "A lamp comes on when its wall shows a word from the game's list. "
      "The same word may appear twice. A key glows if it would make a word in the selected room."
    </p>
    <p>
      <strong>"Make a few repairs. "</strong>
      "Select a letter in a later room, and choose what to recarve it into. "
      "That carries forward, but never back. "
      "You get as many repairs as one of the game's own solutions needs."
    </p>
    <p>
      <strong>"Change your mind freely. "</strong>
      "Erase takes a repair back. "
      "If you change the past so that a repaired letter is no longer there, "
      "the repair is refunded."
    </p>
    <p>
      <strong>"Take hints a step at a time. "</strong>
      "Press the bulb again for a hint's next step: "
      "another letter of a first word, or what to make of the letter that it selected. "
      "Once you've lit a house, its hints lead to the star."
    </p>
    <p>
      <strong>"Earn a gold star, or a silver one. "</strong>
      "Match the game's best number of repairs to earn a house's star. "
      "It's gold if you've taken no hints there, and otherwise silver, for good. "
      "Each new step counts as a hint, but a repeated step or a glowing key doesn't."
    </p>
    <details class="wide-only">
      <summary>"Keys"</summary>
      <shortcuts.Sheet commands={keys.commands}/>
    </details>
  </TitledDialog>
}
