import shading { vec2 }

test layout_of {
  vec2(540, 625) => :upright
  vec2(540, 624) => :short_upright
  vec2(540, 320) => :short_upright
  vec2(541, 480) => :sideways
  vec2(541, 481) => :roomy
}

test shape_of {
  vec2(799, 800) => :tall
  vec2(800, 800) => :square
  vec2(801, 800) => :wide
}
