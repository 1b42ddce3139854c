// The colors that tell the player something: how strong a brine is, and what a crust is made of.
import shading { Rgb, exp, smoothstep, srgb }

const rainwater = srgb(0x6cb8ea)
const sea_blue = srgb(0x1f86d0)
const teal = srgb(0x1cb3c0)
const green = srgb(0x45c486)
const lime = srgb(0xb4d66a)
const peach = srgb(0xffb592)
const pink = srgb(0xfb7fa6)
const rose = srgb(0xe84c86)
const wine = srgb(0x96285e)

// `strength` is the grams of minerals in 1,000 grams of water. The brine turns peach as it nears
// salt's limit, is pink while salt settles, and darkens to wine as the bitter salts near theirs.
pub fn brine_color(strength: F32) -> Rgb {
  rainwater
    .mix(sea_blue, smoothstep(0, 36, strength))
    .mix(teal, smoothstep(40, 80, strength))
    .mix(green, smoothstep(70, 125, strength))
    .mix(lime, smoothstep(115, 200, strength))
    .mix(peach, smoothstep(190, 255, strength))
    .mix(pink, smoothstep(250, 305, strength))
    .mix(rose, smoothstep(305, 365, strength))
    .mix(wine, smoothstep(360, 425, strength))
}

pub const chalk_color = srgb(0xa3957c)
pub const salt_color = srgb(0xfffdfb)
pub const bitter_color = srgb(0xf0a010)

// Pure salt is white. Chalk turns it gray and bitter salts turn it amber, and a little of either
// goes a long way.
pub fn crust_color(chalk: F32, salt: F32, bitter: F32) -> Rgb {
  unwanted = max(chalk + bitter, 0.0001)
  stain = chalk_color.mix(bitter_color, bitter / unwanted)
  share = unwanted / (unwanted + max(salt, 0))
  stain.mix(salt_color, exp(-share * (2 + share * 40)) * 0.88 + (1 - share) * 0.12)
}
