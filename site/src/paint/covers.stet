// What the page lays over the picture, and the room that leaves for words.
import ../camera { Camera, Frame }

// Each is the part of the world that's hidden. The title and the tools are `overhead`.
pub data Covers { overhead: List<Frame> = [], card: Frame? = none, others: List<Frame> = [] }

// Words keep this many pixels from a cover, and from each other.
pub const gap_pixels = 4.0

pub fn Covers.all(self) -> List<Frame> {
  @overhead + @others + if @card is some(card) { [card] } else { [] }
}

// How far up a box could be moved, to be in the picture and clear of every cover. These are the
// ends of each stretch that's free, and 0 if it can stay where it is.
pub fn Covers.lifts_for(self, camera: Camera, box: Frame) -> List<F64> {
  (picture, gap) = (camera.visible(), gap_pixels / camera.pixels_per_meter)

  // The ceiling slopes up from the sides of what's overhead, so words glide under it and don't hop.
  ceiling = @overhead.map(cover => cover.bottom + max(0.0, cover.distance_across(box) - gap)).min()
  highest = min(picture.top, ceiling else picture.top) - gap - box.top
  lowest = picture.bottom + gap - box.bottom
  blocked = @all()
    .filter(cover => cover.distance_across(box) < gap / 2.0)
    .map(cover => (cover.bottom - gap - box.top, cover.top + gap - box.bottom))

  ([0.0, lowest, highest] + blocked.map(it => it.0) + blocked.map(it => it.1)).filter(lift => {
    lowest <= lift <= highest and not blocked.any(((from, to)) => from < lift < to)
  })
}
