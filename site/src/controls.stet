import icons { Icon }
import widgets/dialog

// A button that shows only an icon, and has its label as a tooltip.
pub view Tool(label: Str, icon: icons.Drawing, ...button) {
  <button class="ghost icon" aria-label={label} data-tip={label} ...><Icon name={icon}/></button>
}

// Its Close button has no tooltip, since it starts with the focus and a tooltip would take Escape.
pub view TitledDialog(heading: Str, on.close, children: view(), ...dialog) {
  <dialog.Dialog aria-label={heading} on.close={on.close()} ...>
    <header>
      <h2>{heading}</h2>
      <button class="ghost icon" aria-label="Close" on.click={on.close()}>
        <Icon name={icons.x}/>
      </button>
    </header>
    children()
  </dialog.Dialog>
}
