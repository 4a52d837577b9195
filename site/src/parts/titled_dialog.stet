import icons { Icon }
import widgets/dialog

pub view TitledDialog(title: Str, on.close, children: view()) {
  <dialog.Dialog class="titled" aria-label={title} on.close={on.close()}>
    <div class="pile">
      <header>
        <h2>{title}</h2>
        <button class="ghost icon" aria-label="Close" on.click={on.close()}>
          <Icon name={icons.x}/>
        </button>
      </header>
      children()
    </div>
  </dialog.Dialog>
}
