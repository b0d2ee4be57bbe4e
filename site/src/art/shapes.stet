// Small helpers that the creatures' parts share.
import math { tau }

// Where item `index` of `count` goes, when they're spread evenly from `-reach` to `reach`.
pub fn spread(index: Int, count: Int, reach: F64) -> F64 {
  if count == 1 { 0.0 } else { reach * (2.0 * F64(index) / F64(count - 1) - 1.0) }
}

// The points of a star around the origin, with one pointing up.
pub fn star_points(outer: F64, inner: F64) -> Text {
  List
    .filled_by(10, corner => {
      radius = if corner % 2 == 0 { outer } else { inner }
      angle = tau * F64(corner) / 10.0
      "{(radius * angle.sin()).to_fixed(1)},{(-radius * angle.cos()).to_fixed(1)}"
    })
    .join(" ")
}

// A thick line with an outline, such as a leg or a stalk.
pub view Limb(path: Str, width: Int) {
  <path class="line" d={path} stroke-width={width + 5}/>
  <path class="line tinted" d={path} stroke-width={width}/>
}

// Draws its children `count` times, turned about the origin from `-reach` to `reach` degrees.
pub view Fan(count: Int, reach: F64, children: view()) {
  for index in 0..count {
    <g class="counted" transform="rotate({spread(index, count, reach)})">children()</g>
  }
}

// Draws its children `count` times, side by side from `-reach` to `reach`.
pub view Row(count: Int, reach: F64, children: view()) {
  for index in 0..count {
    <g class="counted" transform="translate({spread(index, count, reach)} 0)">children()</g>
  }
}

// Draws its children once at each place.
pub view Scatter(places: [(Int, Int)], children: view()) {
  for index, place in places key index {
    <g class="counted" transform="translate({place.0} {place.1})">children()</g>
  }
}
