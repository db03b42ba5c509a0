// The stunts that have been pulled off in this browser.
import storage
import widgets/toasts
import ./stunts { Stunt }

live saved = storage.slot("stunts", List<Text>())

// These are kept here too, in case the browser won't save them.
var earned_now = List<Stunt>()

pub live earned = Stunt.all.filter(stunt => @earned_now.has(stunt) or @saved.value.has(stunt.name))

pub fn award(stunt: Stunt) {
  if @earned.has(stunt) { return }
  @earned_now.push(stunt)
  @saved.change(names => if not names.has(stunt.name) { names.push(stunt.name) })
  toasts.show("Stunt done: {stunt.title}", kind: :success, duration: 3s)
}
