// The smoke that's in the picture, and the spray, sparks and confetti that drift with it.
import ../current
import ../effects { Effects }
import ../vector { Vector }

pub var effects = Effects()

internal fn step() { @effects.step(current.flight) }
internal fn add_sparks(at: Vector) { @effects.sparks(at) }
internal fn add_confetti(deck: Vector) { @effects.confetti(deck) }
