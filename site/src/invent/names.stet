// Names for invented places.
import random { Rng }

// Each begins with a letter of its own, so that the names on one map are easy to tell apart.
const stems: List<Text> = [
  "Ald", "Brev", "Cor", "Dun", "Esk", "Fal", "Gar", "Hal", "Ist", "Jor", "Kest", "Lum", "Mar",
  "Nov", "Orl", "Pell", "Quen", "Ros", "Sol", "Tam", "Umb", "Vel", "Wyn", "Zan",
]

const endings: List<Text> = [
  "ia", "ora", "any", "ova", "ey", "ara", "esse", "on", "ica", "und", "ar", "ino", "eth", "ay",
]

pub fn invent_names(count: Size, edit rng: Rng) -> List<Text> {
  rng.sample(stems, count).map(stem => stem + endings[rng.below(endings.size)])
}
