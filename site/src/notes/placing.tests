import math { pi }
import random
import test_tabs { BoundingBox, BrowserTab, css }
import ../body { Particle }
import ../booster
import ../camera { home }
import ../flying { opening_with }
import ../vector { Vector, xy }
import ../visitor { open_praised_toy, screens }
import ./pill { Pill }

// The first has its card at the side, and the second has it low in the sky.
test "the bubble keeps off the card, wherever on the deck the booster stands" {
  (size, corner, far_corner) = each(
    (xy(380.0, 304.0), xy(246.0, 59.0), xy(374.0, 200.0)),
    (xy(360.0, 412.0), xy(12.0, 64.0), xy(348.0, 175.0)),
  )

  camera = Camera(home, size.x, size.y)
  (near, far) = (camera.to_world(corner), camera.to_world(far_corner))
  card = Bounds { left: near.x, right: far.x, bottom: far.y, top: near.y }
  rocket = Pose { position: xy(each(-4.3, 0.0, 3.4, 4.3), each(3.3, 4.1, 5.2)) }
  pill = Bubble(
    camera,
    "I needed those!",
    rocket,
    Covers { card },
    label.wanted(camera, Kind.all, rocket),
  ).pill
  (low, high) = (pill.center - pill.size / 2.0, pill.center + pill.size / 2.0)
  expect high.x < card.left or high.y < card.bottom
  expect camera.picture().left < low.x and high.x < camera.picture().right
}

// Points all round the bubble's pill and its tail.
fn outline_of(bubble: Bubble) -> List<Vector> {
  [tip, one, other] = bubble.tail() else panic("a tail has three corners")
  (center, half) = (bubble.pill.center, bubble.pill.size / 2.0)
  List.filled_by(41, i => F64(i) / 40.0).flat_map(along => {
    across = 2.0 * along - 1.0
    [
      tip + (one - tip) * along,
      tip + (other - tip) * along,
      center + xy(across * half.x, half.y),
      center + xy(across * half.x, -half.y),
    ]
  })
}

test "the bubble and its tail keep off the labels, which all stay for a landing on the pad" {
  (size, corner, far_corner) = each(
    (xy(644.0, 310.0), xy(478.0, 59.0), xy(638.0, 174.0)),
    (xy(440.0, 280.0), xy(306.0, 59.0), xy(434.0, 174.0)),
    (xy(390.0, 516.0), xy(27.0, 64.0), xy(363.0, 161.0)),
    (xy(360.0, 412.0), xy(12.0, 64.0), xy(348.0, 175.0)),
    (xy(920.0, 717.0), xy(143.0, 646.0), xy(777.0, 707.0)),
  )

  camera = Camera(home, size.x, size.y)
  (near, far) = (camera.to_world(corner), camera.to_world(far_corner))
  card = Bounds { left: near.x, right: far.x, bottom: far.y, top: near.y }
  for across in -9..=9 {
    for (height, angle) in [(3.3, 0.1), (4.1, 0.0), (4.9, -0.1), (7.3, 0.65), (7.3, -0.65)] {
      rocket = Pose { position: xy(0.5 * F64(across), height), angle }
      is_landed = height < 5.0
      Notes { labels, bubble } = Notes(camera, Kind.all, "Still upright.", rocket, Covers {
        card: if is_landed { card } else { none },
      })

      if is_landed and across.abs() <= 4 { expect labels.size == 3 }
      for point in outline_of(bubble else panic("there's no bubble")) {
        for label in labels {
          (offset, half) = (point - label.pill.center, label.pill.size / 2.0)
          expect offset.x.abs() > half.x or offset.y.abs() > half.y
        }
      }
    }
  }
}

// One moment of the toy, with what the page has over the picture then.
data Sight {
  camera: Camera,
  rocket: Pose,
  overhead: List<Bounds>,
  card: Bounds?,
  others: List<Bounds>,
}

fn Sight.covers(self) -> List<Bounds> { @overhead + @others + [@card].filter_map(it => it) }

fn Sight.notes(self, remark: Text?) -> Notes {
  covers = Covers { overhead: @overhead, card: @card, others: @others }
  Notes(@camera, Kind.all, remark, @rocket, covers)
}

fn under(camera: Camera, box: BoundingBox) -> Bounds {
  near = camera.to_world(xy(box.x, box.y))
  far = camera.to_world(xy(box.x + box.width, box.y + box.height))
  Bounds { left: near.x, right: far.x, bottom: far.y, top: near.y }
}

fn between(edit dice: random.Rng, low: F64, high: F64) -> F64 { low + (high - low) * dice.float() }

// The booster is on deck, weaving over it, or anywhere in the picture at any angle. The view may
// not have caught up with it. The tab has to have its card and some notices up.
fn sights_of(tab: BrowserTab, edit dice: random.Rng) -> List<Sight> {
  stage = tab.bounding_box(css("#stage"))
  overhead = tab.bounding_boxes(css(".scene header, .tools"))
  (card, notices) = (tab.bounding_box(css(".landing")), tab.bounding_box(css(".toasts")))
  List
    .filled_by(1500, index => {
      is_landed = index % 3 == 0
      (across, lowest, highest, lean) =
        [(4.3, 3.3, 5.2, 0.15), (5.0, 3.0, 18.0, 0.7), (25.0, -1.0, 25.0, pi)][index % 3]
      position = xy(between(edit dice, -across, across), between(edit dice, lowest, highest))
      view = home.following(Particle { position, velocity: xy(0.0, 0.0) }, 2.0 * dice.float())
      camera = Camera(view, stage.width, stage.height)
      arrow = camera.arrow_to(xy(between(edit dice, -30.0, 30.0), between(edit dice, 0.0, 25.0)))
      others = [arrow].filter_map(it => it).map(it => BoundingBox {
        x: it.pixel.x - 16.0,
        y: it.pixel.y - 16.0,
        width: 32.0,
        height: 32.0,
      })

      Sight {
        camera,
        rocket: Pose { position, angle: between(edit dice, -lean, lean) },
        overhead: overhead.map(box => under(camera, box)),
        card: if is_landed { under(camera, card) } else { none },
        others: (if dice.below(2) == 0 { others } else { others + [notices] }).map(
          box => under(camera, box)
        ),
      }
    })
    .filter(sight => is_in(sight.rocket.position, sight.camera.picture()))
}

fn is_in(point: Vector, bounds: Bounds) -> Bool {
  bounds.left < point.x < bounds.right and bounds.bottom < point.y < bounds.top
}

fn corners_of(pill: Pill) -> List<Vector> {
  [pill.center - pill.size / 2.0, pill.center + pill.size / 2.0]
}

// How many pixels a point is from the booster's hull.
fn Sight.pixels_off_hull(self, point: Vector) -> F64 {
  spot = @rocket.to_local(point)
  meters = (spot - xy(0.0, spot.y.clamp(-2.2, 3.3))).length() - booster.hull_radius
  meters * @camera.pixels_per_meter
}

test "on every screen, wherever the booster is, its bubble is whole and points at it"
    with test_tabs {
  set_time_limit(240s)
  tab = open_praised_toy()
  var dice = random.new(1)
  for (width, height) in screens {
    tab.resize(width, height)
    for sight in sights_of(tab, edit dice) {
      text = ["Oof.", "Ahh, better.", "I needed those!"][dice.below(3)]
      bubble = sight.notes(text).bubble else panic("there's no bubble")
      expect corners_of(bubble.pill).all(corner => is_in(corner, sight.camera.picture()))
      covers = sight.covers()
      expect not outline_of(bubble).any(point => covers.any(cover => is_in(point, cover)))

      // If there's something in the way, the tail may stop short, right above or below the booster.
      way = Bounds.around(corners_of(bubble.pill) + [sight.rocket.position])
      is_blocked = covers.any(cover => cover.overlaps(way))
      if is_blocked and bubble.tip.x == sight.rocket.position.x { continue }

      // Otherwise it reaches the hull, and sticks out of the pill far enough to be seen.
      expect sight.pixels_off_hull(bubble.tip) < 20.0
      (offset, half) = (bubble.tip - bubble.pill.center, bubble.pill.size / 2.0)
      expect max(offset.x.abs() - half.x, offset.y.abs() - half.y) * sight.camera.pixels_per_meter
        > 8.0
    }
  }
}

test "the bubble glides under the tools as the booster weaves" {
  camera = Camera(home, 644.0, 310.0)
  tools = under(camera, BoundingBox { x: 457.0, y: 13.0, width: 174.0, height: 44.0 })
  heights = List.filled_by(121, i => {
    rocket = Pose { position: xy(F64(i - 80) / 20.0, 7.3) }
    Bubble(camera, "Ahh, better.", rocket, Covers { overhead: [tools] }, []).pill.center.y
  })

  expect heights[0] == 11.0 and heights[120] < tools.bottom
  expect List.filled_by(120, i => heights[i] - heights[i + 1]).all(drop => drop.abs() < 0.06)
}

test "on every screen, all three labels show at the opening, and any that shows is whole"
    with test_tabs {
  set_time_limit(240s)
  tab = open_praised_toy()
  var dice = random.new(2)
  for (width, height) in screens {
    tab.resize(width, height)
    stage = tab.bounding_box(css("#stage"))
    camera = Camera(home, stage.width, stage.height)
    opening = Sight {
      camera,
      rocket: opening_with([]).booster.world.booster.pose,
      overhead: tab.bounding_boxes(css(".scene header, .tools")).map(box => under(camera, box)),
      card: none,
      others: [],
    }

    expect opening.notes(none).labels.size == 3 and opening.notes("Oof.").labels.size == 3
    for sight in [opening] + sights_of(tab, edit dice) {
      Notes { labels, bubble } =
        sight.notes(if dice.below(2) == 0 { none } else { "I needed those!" })
      boxes = labels.map(label => Bounds.around(corners_of(label.pill)))
      for index, box in boxes {
        expect not (sight.covers() + boxes[..index]).any(other => other.overlaps(box))
        expect corners_of(labels[index].pill).all(corner => is_in(corner, sight.camera.picture()))
        if bubble is some(said) { expect not outline_of(said).any(point => is_in(point, box)) }
      }
    }
  }
}
