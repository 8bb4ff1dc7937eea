// The light that everything is seen in, and the small tools that the shaders share.
import shading { Rgb, Rgba, Vec2, Vec3, noise, rgb, saturate, smoothstep, sqrt, vec2, vec3 }

// What every shader is told of the picture that's being taken: the meadow's `time` in seconds, and
// the width of a `pixel` in millimeters.
pub data Shot { time: F32, pixel: F32 }

// The sun is at the top left, so something a millimeter up casts its shadow this far.
const sun = vec3(-0.48, -0.56, 0.675)
pub const shadow_offset = vec2(0.71, 0.83)
pub const shadow_color = rgb(0.045, 0.02, 0.04)

// How much of a pixel a shape covers, given the distance to its outline, which is negative inside.
pub fn Shot.coverage(self, distance: F32) -> F32 { saturate(0.5 - distance / @pixel) }

// The same for a line, which fades when it's thinner than a pixel.
pub fn Shot.line_coverage(self, distance: F32, radius: F32) -> F32 {
  @coverage(distance - radius) - @coverage(distance + radius)
}

// The way that a dome faces, at a point within 1.0 of its middle.
pub fn dome(at: Vec2) -> Vec3 { Vec3.of(at, sqrt(saturate(1 - at.length_squared()))) }

// Sunlight is warm, and the sky fills the shadows with blue.
pub fn shade(color: Rgb, normal: Vec3) -> Rgb {
  color * (rgb(0.3, 0.3, 0.4) + rgb(1.05, 1, 0.86) * saturate(normal.dot(sun)))
}

// The share of the light that reaches a place. Clouds drift over, and the far grass is in shade.
pub fn sky(at: Vec2, time: F32) -> Rgb {
  drifted = at * 0.0017 - vec2(time * 0.022, time * 0.007)
  cloud = smoothstep(0.52, 0.78, noise(drifted) * 0.75 + noise(drifted * 3.1) * 0.25)
  far = smoothstep(0.6, 1.5, (at / vec2(950, 620)).length())
  rgb(1, 1, 1).mix(rgb(0.68, 0.71, 0.84), cloud).mix(rgb(0.3, 0.38, 0.5), far)
}

pub fn glint(normal: Vec3) -> F32 { saturate(normal.dot(vec3(-0.262, -0.306, 0.915))).powi(24) }

pub fn distance_to_line(at: Vec2, start: Vec2, end: Vec2) -> F32 {
  along = saturate((at - start).dot(end - start) / (end - start).length_squared())
  (at - start.mix(end, along)).length()
}

// A vector as seen by something that faces along `forward`, with x ahead of it.
pub fn relative_to(offset: Vec2, forward: Vec2) -> Vec2 {
  vec2(offset.dot(forward), offset.dot(forward.perpendicular()))
}

// Paints a color over a premultiplied one.
pub fn over(under: Rgba, color: Rgb, coverage: F32) -> Rgba { under.mix(color.opaque(), coverage) }
