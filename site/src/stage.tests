// These read the canvas back, to see that it shows what the flight is doing.
import test_tabs { BrowserTab, TestColor, css, wait }
import ./body { Pose }
import ./booster { Side }
import ./canvas { color_of, cream, mint, pixel_of }
import ./flying { fly, opening_with }
import ./gesture { part_at }
import ./mischief
import ./race { Race }
import ./vector { Vector, xy }
import ./visitor {
  click_buttons, comes_to, headline, open_paused_toy, open_steady_toy, open_toy, press_keys,
  reading, steps_taken,
}
import ./world { World }

with test_tabs

const empty_tank = TestColor { r: 32, g: 31, b: 74, a: 255 }
const left_fin = TestColor { r: 232, g: 72, b: 63, a: 255 }
const right_fin = TestColor { r: 201, g: 55, b: 64, a: 255 }
const green_lamp = TestColor { r: 90, g: 255, b: 180, a: 255 }
const amber_lamp = TestColor { r: 255, g: 170, b: 70, a: 255 }
const iron = TestColor { r: 75, g: 72, b: 112, a: 255 }

// The colors along a level line, every 4 centimeters.
fn colors_across(tab: BrowserTab, from: Vector, meters: F64) -> List<TestColor> {
  List.filled_by(
    (meters / 0.04).to_int_clamped(0, 500),
    i => color_of(tab, from + xy(0.04 * F64(i), 0.0)),
  )
}

fn is_gold(color: TestColor) -> Bool { color.r > 220 and 160 < color.g < 210 and color.b < 110 }
fn is_flame(color: TestColor) -> Bool { color.r == 255 and color.b < 80 }

fn opening_pose(steps: Int) -> Pose {
  var twin = opening_with([])
  fly(edit twin, steps)
  twin.booster.world.booster.pose
}

test "just after a poke to the right, the fuel is heaped on the left and the flame points left" {
  tab = open_toy()
  wait(400ms)
  pose = opening_pose(steps_taken(tab))
  expect color_of(tab, pose.to_world(xy(-0.35, 0.3))) == mint
  expect color_of(tab, pose.to_world(xy(0.4, -0.1))) == empty_tank
  expect is_flame(color_of(tab, pose.to_world(xy(-0.65, -4.5))))
  expect not is_flame(color_of(tab, pose.to_world(xy(0.65, -4.5))))
}

test "the flame is drawn at the angle that the gauge gives" {
  set_time_limit(120s)
  tab = open_toy()
  wait(200ms)
  pose = opening_pose(steps_taken(tab))
  expect reading(tab, "swivel") == "20° left"

  // The flame's middle is halfway between its edges, on an arc around the engine's pivot.
  angles = List.filled_by(31, i => F64(i - 35)).filter(degrees => {
    on_arc = xy(0.0, -2.2) + xy(0.0, -2.2).turned(degrees.to_radians())
    is_flame(color_of(tab, pose.to_world(on_arc)))
  })

  expect angles is [first, .., last] and ((first + last) / 2.0).is_near(-20.0, 1.0)
}

test "the tank shows as many plates as were asked for" {
  set_time_limit(120s)
  tab = open_steady_toy()
  tab.click("Pause")
  for count in 0..=3 {
    tab.click(count.with_noun("baffle", "baffles"))
    wait(100ms)
    row = colors_across(tab, xy(-0.7, 6.75), 1.4).map(is_gold)
    expect List.filled_by(row.size - 1, i => row[i + 1] and not row[i]).count(it => it) == count
  }
}

test "once it's down, the flame is gone, the feet are lit and the weight is on its own side" {
  set_time_limit(120s)
  tab = open_steady_toy()
  expect colors_across(tab, xy(-0.6, 3.3), 1.2).any(is_flame)
  expect comes_to(tab, "Landed")
  tab.click("Right")
  wait(3s)
  expect colors_across(tab, xy(2.0, 1.15), 1.0).has(iron)
  expect not colors_across(tab, xy(-3.0, 1.15), 1.0).has(iron)

  // The weight's cord would hide a foot, and until it's been hung, so does its label.
  tab.click("None")
  wait(200ms)
  expect not colors_across(tab, xy(-0.6, 1.2), 1.2).any(is_flame)
  expect color_of(tab, xy(-1.7, 1.12)) == mint and color_of(tab, xy(1.7, 1.12)) == mint
}

fn lamps_are(tab: BrowserTab, color: TestColor) -> Bool {
  [-4.9, -4.1, 4.1, 4.9].all(x => color_of(tab, xy(x, 0.52)) == color)
}

test "the lamps are green for a landing, which a poke spoils and a right-click doesn't" {
  set_time_limit(120s)
  tab = open_paused_toy()
  click_buttons(tab, ["3 baffles", "Glassy"])
  tab.press("p")
  expect comes_to(tab, "Coming down") and lamps_are(tab, green_lamp)

  // The hull is in the middle of the stage.
  tab.right_click(css("#stage"))
  expect tab.attribute(css("#stage"), "data-cursor") == "over"
  wait(200ms)
  expect headline(tab) == "Coming down" and lamps_are(tab, green_lamp)
  tab.press("left")
  wait(100ms)
  expect lamps_are(tab, amber_lamp)
}

test "a tug draws its elastic on its own side, and clears the label about dragging" {
  tab = open_steady_toy()
  (in_label, way) = (xy(-2.51, 7.8), each(-1.0, 1.0))
  expect color_of(tab, in_label) == cream
  tab.press(if way < 0.0 { "shift+left" } else { "shift+right" })
  wait(100ms)
  expect color_of(tab, xy(4.0 * way, 7.8)) == cream and color_of(tab, xy(-4.0 * way, 7.8)) != cream
  expect color_of(tab, in_label) != cream
}

test "wherever a leg is drawn it's a leg to the pointer, and wherever the tank is, the hull" {
  set_time_limit(120s)
  tab = open_steady_toy()
  tab.click("Pause")
  (world, side) = (World(6.3, 3, :glassy), each(Side.left, Side.right))
  fin = if side == :left { left_fin } else { right_fin }
  var leg_points = 0, tank_points = 0
  for row in 0..28 {
    points = List.filled_by(14, i => xy(0.15 * F64(i) * side.sign, 4.2 + 0.15 * F64(row)))
    colors = points.map(point => color_of(tab, point))
    for i in 1..14 {
      // The very edge of a leg, where it meets the hull, may count as either.
      if colors[i] == fin and colors[i - 1] == fin {
        expect part_at(world, points[i]) == :leg(side)
        leg_points += 1
      } else if colors[i] == mint or colors[i] == empty_tank {
        expect part_at(world, points[i]) is some(:hull(_))
        tank_points += 1
      }
    }
  }

  expect leg_points >= 20 and tank_points >= 20
}

// Pauses the race after this many tenths of a second, and flies its twin as far.
fn fly_both(tab: BrowserTab, edit twin: Race, tenths: Int) {
  wait(100ms * tenths)
  tab.press("p")
  wait(100ms)
  fly(edit twin, 12 * tenths)
}

fn ghost_world(twin: Race) -> World { twin.ghost?.flight.world else panic("the ghost is off") }

// The colors at these points with the ghost, and then once it's been turned off.
fn with_and_without_ghost(tab: BrowserTab, points: [Vector]) -> (List<TestColor>, List<TestColor>) {
  haunted = points.map(point => color_of(tab, point))
  tab.press("g")
  wait(100ms)
  (haunted, points.map(point => color_of(tab, point)))
}

fn is_bluer(one: TestColor, other: TestColor) -> Bool { one.b - one.r > other.b - other.r + 20 }

test "a ghost that lies on the booster tints it, and the booster shows through" {
  tab = open_paused_toy()
  tab.press("g")
  wait(100ms)
  points = [xy(-1.3, -1.4), xy(0.17, -0.8), xy(0.0, -4.4)].map(it => opening_pose(0).to_world(it))
  (haunted, plain) = with_and_without_ghost(tab, points)
  expect plain[..2] == [left_fin, mint] and is_flame(plain[2])
  expect [0, 1, 2].all(i => is_bluer(haunted[i], plain[i]))
  expect haunted[0].r > 2 * haunted[0].g and haunted[1].g > 2 * haunted[1].r and haunted[2].r > 180
}

test "the ghost has its own hull, flame, fuel and weight, each where its own flight has it" {
  set_time_limit(120s)
  tab = open_paused_toy()
  press_keys(tab, ["g", "w", "w"])
  var twin = opening_with([:toggle_ghost, :both(:pester(:hang(:right)))])
  fly_both(tab, edit twin, 120)
  world = ghost_world(twin)
  expect twin.ghost is some(ghost) and ghost.flight.engine.is_lit
  expect twin.booster.world.booster.pose.position.y - world.booster.pose.position.y > 1.5

  parts = [xy(-1.3, -1.4), xy(0.17, -1.1), xy(0.0, -3.3)].map(it => world.booster.pose.to_world(it))
  bob = world.weight?.bob.position else panic("there's no weight")
  (haunted, plain) = with_and_without_ghost(tab, parts + [bob, bob + xy(1.0, 0.0)])
  expect [0, 1, 2, 3].all(i => is_bluer(haunted[i], plain[i])) and haunted[4] == plain[4]
}

test "two elastics run to the one knob" {
  set_time_limit(120s)
  tab = open_paused_toy()
  press_keys(tab, ["g", "p"])
  var twin = opening_with([:toggle_ghost])
  fly_both(tab, edit twin, 130)
  tab.press("shift+right")
  twin.play(:both(:pester(mischief.tug(:right, twin.booster.world.booster.pose.position))))
  fly_both(tab, edit twin, 1)

  knob = twin.booster.world.tether?.hand else panic("there's no elastic")
  hooks = [twin.booster.world, ghost_world(twin)].map(it => it.booster.pose.to_world(xy(0.0, 0.5)))
  (haunted, plain) = with_and_without_ghost(tab, hooks.map(hook => (hook + knob) / 2.0) + [knob])
  expect is_gold(haunted[0]) and is_bluer(haunted[1], plain[1]) and haunted[2] == cream
}

test "a press on the ghost, where it's clear of the booster, does nothing" {
  set_time_limit(120s)
  tab = open_paused_toy()
  tab.resize(390, 844)
  press_keys(tab, ["g", "p"])
  var twin = opening_with([:toggle_ghost])
  fly_both(tab, edit twin, 130)
  before = tab.screen()
  for point in [xy(0.0, -1.0), xy(1.7, -2.8)] {
    place = ghost_world(twin).booster.pose.to_world(point)
    expect part_at(ghost_world(twin), place) is not none
    (x, y) = pixel_of(tab, place.x, place.y)
    tab.finger_down(css("#stage"), x, y)
    tab.finger_up()
    wait(200ms)
    expect tab.screen() == before
  }
}
