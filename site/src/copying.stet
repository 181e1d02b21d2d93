import widgets/toasts

// Copies some text, such as a "Link". If the browser won't, `fallback` says how else to get it.
pub action copy_text(name: Text, text: Text, fallback: Text) {
  skip if running

  if await Clipboard.write(text) {
    toasts.show("{name} copied.", kind: :success)
  } else {
    toasts.show("This browser wouldn't copy it. {fallback}", kind: :error, duration: 0s)
  }
}
