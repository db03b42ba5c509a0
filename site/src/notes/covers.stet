// What the page lays over the picture, and the room that leaves for words.
import ../bounds { Bounds }
import ../camera { Camera }
import ../vector { xy }

// Each is the part of the world that's hidden. The title and the tools are `overhead`.
pub data Covers { overhead: List<Bounds> = [], card: Bounds? = none, others: List<Bounds> = [] }

// Words keep this many pixels from a cover, and from each other.
const gap_pixels = 4.0

pub fn gap_in(camera: Camera) -> F64 { gap_pixels / camera.pixels_per_meter }

pub fn Covers.all(self) -> List<Bounds> {
  @overhead + @others + if @card is some(card) { [card] } else { [] }
}

// The card, if it's wholly in the right half of the picture.
pub fn Covers.side_card(self, camera: Camera) -> Bounds? {
  card = try @card
  if card.left > camera.to_world(xy(camera.width / 2.0, 0.0)).x { card } else { none }
}

// How far up these bounds could be moved, to be in the picture and clear of every cover. These are
// the ends of each stretch that's free, and 0 if they can stay where they are.
pub fn Covers.lifts_for(self, camera: Camera, bounds: Bounds) -> List<F64> {
  (picture, gap) = (camera.picture(), gap_in(camera))

  // The ceiling slopes up from the sides of what's overhead, so words glide under it and don't hop.
  ceiling =
    @overhead.map(cover => cover.bottom + max(0.0, cover.distance_across(bounds) - gap)).min()
  highest = min(picture.top, ceiling else picture.top) - gap - bounds.top
  lowest = picture.bottom + gap - bounds.bottom
  blocked = @all()
    .filter(cover => cover.distance_across(bounds) < gap / 2.0)
    .map(cover => (cover.bottom - gap - bounds.top, cover.top + gap - bounds.bottom))

  ([0.0, lowest, highest] + blocked.map(it => it.0) + blocked.map(it => it.1)).filter(lift => {
    lowest <= lift <= highest and not blocked.any(((from, to)) => from < lift < to)
  })
}
