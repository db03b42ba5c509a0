// The barge, in its own coordinates.
import browser
import ../barge { half_width }
import ../flight { pad_radius }
import ../vector { xy }
import ./strokes { Pen, cream, disc, glow, gold, ink, lettering, line, polygon, red, slab }

// The cargo and the mast stand on the far side of the deck, where the booster can't hit them.
pub fn cargo(pen: Pen, seconds: F64) {
  container(pen, -4.9, 0.36, "#2f8f9d")
  container(pen, -5.1, 1.08, "#d9764a")
  slab(pen, xy(5.0, 0.55), xy(1.4, 1.1), 0.1, "#e9dcc6")
  slab(pen, xy(5.0, 1.13), xy(1.6, 0.14), 0.07, red)
  for x in [4.68, 5.3] { slab(pen, xy(x, 0.68), xy(0.4, 0.34), 0.07, gold) }

  line(pen, [xy(5.4, 1.2), xy(5.4, 2.9)], 0.06, ink)
  flutter = 0.09 * (seconds * 5.0).sin()
  polygon(pen, [xy(5.43, 2.85), xy(6.3, 2.62 + flutter), xy(5.43, 2.4)], red)
}

fn container(pen: Pen, x: F64, y: F64, color: Str) {
  slab(pen, xy(x, y), xy(1.6, 0.72), 0.05, color)
  for rib in -2..=2 {
    across = x + 0.27 * F64(rib)
    line(pen, [xy(across, y - 0.22), xy(across, y + 0.22)], 0.05, "rgb(27 24 56 / 0.25)")
  }
}

// The pad's lamps turn green when the booster is coming down.
pub fn hull(pen: Pen, is_cleared_to_land: Bool) {
  for (depth, color) in [(1.9, "#a83644"), (0.85, "#262648")] {
    flare = half_width + 0.75 * min(depth, 0.85)
    outline = [xy(half_width, 0.0), xy(flare, -0.85), xy(flare - depth + 0.85, -depth)]
    polygon(pen, outline[..] + outline.reversed().map(point => xy(-point.x, point.y)), color)
  }

  slab(pen, xy(0.0, -0.08), xy(2.0 * half_width + 0.1, 0.16), 0.05, "#8c8aa8")
  slab(pen, xy(0.0, -0.08), xy(2.0 * pad_radius, 0.16), 0.0, gold)
  lettering(pen, "O F   C O U R S E   I ’ M   U P R I G H T", xy(0.0, -0.5), 0.3, cream)

  lamp = if is_cleared_to_land { "90 255 180" } else { "255 170 70" }
  for x in [-4.9, -4.1, 4.1, 4.9] {
    glow(pen, xy(x, -0.48), 0.45, lamp, 0.6)
    disc(pen, xy(x, -0.48), 0.1, "rgb({lamp})")
  }
}
