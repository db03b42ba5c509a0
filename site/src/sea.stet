// The waves. Nothing that floats on them pushes back.
import ./body { step_seconds }

pub table Weather | label: Str | swell: F64 {
  glassy          | "Glassy"   | 0.08
  rolling         | "Rolling"  | 0.42
  rough           | "Rough"    | 0.8
}

pub data Sea { weather: Weather, swell: F64, seconds: F64 = 0.0 }

pub fn Sea.new(weather: Weather) -> Sea { Sea { weather, swell: weather.swell } }

// The swell follows the weather slowly, so that a change doesn't throw the barge.
pub fn Sea.step(edit self) {
  @seconds += step_seconds
  @swell += (@weather.swell - @swell) * 0.6 * step_seconds
}

pub fn Sea.height_at(self, x: F64) -> F64 {
  @swell * (0.7 * (0.2 * x - 1.1 * @seconds).sin() + 0.3 * (0.47 * x + 1.7 * @seconds).sin())
}
