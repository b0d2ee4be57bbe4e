// A dialog with a title and a button that closes it.
import icons { Icon }
import widgets/dialog

pub view Popup(title: Str, on.close, children: view()) {
  <dialog.Dialog class="popup" aria-label={title} on.close={on.close()}>
    <div class="contents">
      <header>
        <h2>{title}</h2>
        <button class="toy slim" aria-label="Close" on.click={on.close()}>
          <Icon name={icons.x}/>
        </button>
      </header>
      children()
    </div>
  </dialog.Dialog>
}
