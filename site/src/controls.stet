import icons { Icon }
import widgets/dialog
import ./progress { Star }

// A button that shows only an icon, and has its label and any warning as a tooltip.
pub view Tool(label: Str, icon: icons.Drawing, warning: Str? = none, ...button) {
  <button
    class="ghost icon"
    aria-label={label}
    aria-description={warning}
    data-tip={if warning is some(text) { "{label}. {text}" } else { label }}
    ...
  >
    <Icon name={icon}/>
  </button>
}

pub view StarLabel(star: Star) {
  <span class="star-label {star.name}"><span aria-hidden="true">"★ "</span>{star.label}</span>
}

// Its Close button has no tooltip, since it starts with the focus and a tooltip would take Escape.
pub view TitledDialog(heading: Str, on.close, children: view(), ...dialog) {
  <dialog.Dialog aria-label={heading} on.close={on.close()} ...>
    <header>
      <h2>{heading}</h2>
      <button class="ghost icon" aria-label="Close" on.click={on.close()}>
        <Icon name={icons.x}/>
      </button>
    </header>
    children()
  </dialog.Dialog>
}
