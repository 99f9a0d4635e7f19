// The notice that a ninth piece of foil brings.
import widgets/toasts
import ./glass { most_foils }

// One notice is enough, however often someone taps.
pub action show() {
  skip if running

  toasts.show("That's all {most_foils} pieces of foil. Tap one to peel it off.", duration: 4s)
  await sleep(4s)
}
