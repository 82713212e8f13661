part of scales

pub spec fn scaled(scale: Scale, award: Int) -> Int {
  (scale.up * award + scale.offset).floor_div(scale.down)
}

pub spec fn wasted(scale: Scale, award: Int) -> Int {
  scale.up * award - scale.down * scaled(scale, award)
}

pub proof fn scaled_grows(scale: Scale, lower: Int, higher: Int) {
  claim if lower <= higher { scaled(scale, lower) <= scaled(scale, higher) }
}
