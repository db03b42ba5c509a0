// The stunts that have been pulled off in this browser.
import json { Json }
import storage
import widgets/toasts
import ./stunts { Stunt }

// Stunts are saved by name, so that one which is dropped later doesn't spoil the rest.
data Saved { names: List<Text> = [] }
Saved is Json

live saved = storage.slot("stunts", Saved {})

// These are kept here too, in case the browser won't save them.
var earned_now = List<Stunt>()

pub live earned =
  Stunt.all.filter(stunt => @earned_now.has(stunt) or @saved.value.names.has(stunt.name))

pub fn award(stunt: Stunt) {
  if @earned.has(stunt) { return }
  @earned_now.push(stunt)
  @saved.change(it => if not it.names.has(stunt.name) { it.names.push(stunt.name) })
  toasts.show("Stunt done: {stunt.title}", kind: :success, duration: 3s)
}
