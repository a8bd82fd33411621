// Random catalogs and logs, with so few values that records often fit and costs often tie.
import random { Rng }
import ./catalog { Catalog }
import ./layouts_file

pub fn random_catalog(edit rng: Rng) -> Catalog {
  var text = "switch cost {rng.below(5)}\ngap cost {rng.below(4)} per-byte {rng.below(4)}\n"
  text += "reading count\nrises {rng.below(2)}..{1 + rng.below(2)} cost {rng.below(4)}\n"
  text += "reading heat decimals 1\nusually 0..{rng.below(3)} cost {rng.below(3)}\n"
  text += "drifts {rng.below(2)}.5 cost {rng.below(3)}\n"
  for index in 0..1 + rng.below(3) {
    text += "layout v{index} {pick(edit rng, ["big", "little"])}-endian\n"
    var parts = [
      pick(edit rng, [
        "",
        "field count u8",
        "field count u8 hard 0..3 wraps",
        "field count u2 wraps\nskip 6 bits",
      ]),
      pick(edit rng, [
        "field heat u8 hard 0..2",
        "field heat i8 scale -0.5 offset 1",
        "check u8 hard 0..255",
      ]),
      pick(edit rng, ["", "", "check u8 hard 1..3", "check i16 hard -1..513"]),
    ]

    rng.shuffle(edit parts)
    text += parts.join("\n") + "\n"
  }

  layouts_file.parse(text)
}

pub fn random_log(edit rng: Rng, size: Size) -> List<u8> {
  common: [u8; 8] = [0, 0, 1, 1, 2, 2, 3, 255]
  List.filled_by(size, _ => common[rng.below(common.size)])
}

fn pick(edit rng: Rng, choices: [Str]) -> Text { "{choices[rng.below(choices.size)]}" }
