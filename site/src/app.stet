import widgets/toasts
import widgets/tooltips
import ./house { House }
import ./keys
import ./masthead { Masthead }
import ./workbench { Workbench }

view Page() {
  <main on.keydown={keys.press(event)}>
    <Masthead/>
    <House/>
    <Workbench/>
    <toasts.ToastList/>
    <tooltips.Tooltips/>
  </main>
}
