import widgets/toasts
import widgets/tooltips
import ./art/sky { Sky }
import ./double_taps
import ./house { House }
import ./keys
import ./masthead { Masthead }
import ./play
import ./workbench { Workbench }

view Page() {
  <main on.mount={double_taps.watch()} on.keydown={keys.press(event)}>
    <Sky is_lit={play.is_lit}/>
    <Masthead/>
    <House/>
    <Workbench/>
    <toasts.ToastList/>
    <tooltips.Tooltips/>
  </main>
}
