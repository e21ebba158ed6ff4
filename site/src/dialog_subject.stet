// What a dialog is showing, if it's open. The dialog closes as soon as that isn't there, whichever
// tab took it away. It's then forgotten, so that Undo doesn't open the dialog again.
pub helper dialog_subject<T: Copy + Owned>(is_there: fn(T) -> Bool) {
  var chosen: T? = none

  pub live shown: T? = if @chosen is some(subject) and is_there(subject) { @chosen } else { none }

  task forget_when_gone {
    run while @chosen is not none and @shown is none

    close()
  }

  pub fn open(subject: T) { @chosen = subject }

  pub fn close() { @chosen = none }
}
