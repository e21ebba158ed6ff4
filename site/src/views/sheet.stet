import icons { Icon }
import widgets/dialog

// A dialog with a title and a button that closes it.
pub view Sheet(title: Str, on.close, children: view()) {
  <dialog.Dialog class="paper" aria-label={title} on.close={on.close()}>
    <div class="contents">
      <div class="title">
        <h2>{title}</h2>
        <button type="button" class="ghost icon" aria-label="Close" on.click={on.close()}>
          <Icon name={icons.x}/>
        </button>
      </div>
      children()
    </div>
  </dialog.Dialog>
}
