// The kinds of mischief that still have a label, since the player has yet to try them.
import ../mischief { Kind, Mischief }

pub var untried: List<Kind> = [:poke, :drag, :weight]

internal fn mark_tried(deed: Mischief) { @untried.retain(kind => kind != deed.kind()) }
