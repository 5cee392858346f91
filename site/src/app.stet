import ./house { House }
import ./keys

view Page() {
  <main on.keydown={keys.press(event)}>
    <House/>
  </main>
}
