// Numbers and points as they're written in a drawing. They're rounded, so that a jar at rest leaves
// the page alone.
import ./point { Point }

pub fn number(value: F64) -> Text { "{value.round_to(2) + 0.0}" }

pub fn pair(point: Point) -> Text { "{number(point.x)} {number(point.y)}" }
