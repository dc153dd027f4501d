// Distances to the outlines of simple shapes. Each is negative inside its shape.
import shading { Vec2, mix, saturate }

// This is only roughly a distance, but it's close near the outline, where that matters.
pub fn ellipse(at: Vec2, center: Vec2, radii: Vec2) -> F32 {
  (((at - center) / radii).length() - 1) * min(radii.x, radii.y)
}

// A line with round ends, whose radius changes evenly along it.
pub fn taper(at: Vec2, from: Vec2, to: Vec2, from_radius: F32, to_radius: F32) -> F32 {
  along = saturate((at - from).dot(to - from) / max((to - from).length_squared(), 0.000001))
  (at - from.mix(to, along)).length() - mix(from_radius, to_radius, along)
}

// Joins two shapes, and fills in the corner between them.
pub fn blend(a: F32, b: F32, softness: F32) -> F32 {
  overlap = saturate(1 - (a - b).abs() / softness)
  min(a, b) - overlap * overlap * softness / 4
}
