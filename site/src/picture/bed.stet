// Draws the client in bed, and the count that's on their mind.
import browser

import ./lane { draw_snores }
import ./pen { Pen, box, disc, glow, label, line, oval, polygon, puffs }
import ../rules/street { House }

// The colors of each client's skin, hair and quilt.
table looks(house: House) -> (Str, Str, Str) {
  :baker    => ("#f2c4a4", "#d9d4de", "#e58f7b")
  :student  => ("#f4cfae", "#c8642f", "#e0b24c")
  :nurse    => ("#8a5738", "#231a22", "#8fc6d8")
  :captain  => ("#e3a987", "#f1f1f4", "#d2574f")
  :judge    => ("#b97f56", "#8b8794", "#7fa878")
  :countess => ("#f6dccb", "#b9a4e6", "#d8659b")
}

// `drowsiness` goes from 0, for eyes wide open, to 1, for asleep.
pub fn draw_bed(pen: Pen, house: House, drowsiness: F64, seconds: F64) {
  (_, _, quilt) = looks(house)
  oval(pen, "rgb(10 20 30 / 0.3)", 795.0, 440.0, 160.0, 12.0)
  box(pen, "#5a3a28", 918.0, 288.0, 18.0, 152.0, corner: 8.0)
  box(pen, "#6e4a2b", 660.0, 398.0, 266.0, 22.0)
  box(pen, "#f1ebe0", 664.0, 374.0, 256.0, 26.0, corner: 8.0)
  box(pen, "#dcd8f0", 846.0, 330.0, 76.0, 48.0, corner: 18.0)
  draw_head(pen, house, drowsiness)

  breath = if drowsiness >= 1.0 { 2.0 * (seconds * 1.8).sin() } else { 0.0 }
  oval(pen, quilt, 800.0, 376.0, 66.0, 26.0 + breath)
  oval(pen, quilt, 706.0, 374.0, 34.0, 20.0)
  box(pen, quilt, 668.0, 366.0, 190.0, 46.0, corner: 10.0)
  for patch in 0..6 {
    disc(
      pen,
      "rgb(255 255 255 / 0.3)",
      692.0 + 26.0 * F64(patch),
      382.0 + 14.0 * F64(patch % 2),
      5.0,
    )
  }

  box(pen, "#ffffff", 834.0, 358.0, 24.0, 54.0, corner: 9.0)
  box(pen, "#5a3a28", 652.0, 346.0, 16.0, 94.0, corner: 8.0)
  if drowsiness >= 1.0 { draw_snores(pen, 850.0, 280.0, 26.0, seconds) }
}

fn draw_head(pen: Pen, house: House, drowsiness: F64) {
  (skin, hair, quilt) = looks(house)
  puffs(pen, hair, [(850.0, 322.0, 12.0), (901.0, 330.0, 13.0), (900.0, 346.0, 10.0)])
  disc(pen, skin, 874.0, 334.0, 28.0)
  if house == :captain {
    puffs(pen, hair, [(858.0, 356.0, 11.0), (872.0, 361.0, 12.0), (887.0, 356.0, 11.0)])
  }

  polygon(pen, quilt, [(850.0, 312.0), (880.0, 282.0), (926.0, 276.0), (902.0, 320.0)])
  line(pen, "#ffffff", 9.0, [(851.0, 312.0), (876.0, 310.0), (901.0, 320.0)])
  disc(pen, "#ffffff", 928.0, 276.0, 7.0)
  for x in [861.0, 881.0] { draw_eye(pen, skin, x, 331.0, drowsiness) }

  if drowsiness >= 1.0 {
    line(pen, "#6b2f35", 2.5, [(864.0, 348.0), (870.0, 351.0), (877.0, 348.0)])
  } else {
    line(pen, "#6b2f35", 2.5, [(864.0, 351.0), (870.0, 349.0), (877.0, 351.0)])
  }
}

fn draw_eye(pen: Pen, skin: Str, x: F64, y: F64, drowsiness: F64) {
  if drowsiness >= 1.0 {
    return line(pen, "#33222b", 2.2, [(x - 6.0, y), (x, y + 3.0), (x + 6.0, y)])
  }

  disc(pen, "rgb(90 50 110 / 0.35)", x, y + 3.0, 8.5)
  disc(pen, "#ffffff", x, y, 8.0)
  disc(pen, "#22182b", x - 3.0, y + 1.0, 3.2)
  box(pen, skin, x - 9.0, y - 9.0, 18.0, 12.0 * drowsiness)
}

pub fn draw_lamp(pen: Pen, is_lit: Bool) {
  if is_lit { glow(pen, "255 210 130", 0.4, 900.0, 250.0, 80.0) }
  line(pen, "#3a2a2f", 2.0, [(900.0, 171.0), (900.0, 200.0)])
  if is_lit { disc(pen, "#fff3c4", 900.0, 224.0, 8.0) }
  polygon(pen, if is_lit { "#ffd678" } else { "#6f6784" }, [
    (889.0, 198.0), (911.0, 198.0), (926.0, 224.0), (874.0, 224.0),
  ])
}

pub fn draw_thought(pen: Pen, large: Str, small: Str) {
  claim label(text: large) called and label(text: small) called and label.calls.size == 2

  puffs(pen, "#f3f0ff", [
    (700.0, 248.0, 52.0),
    (652.0, 254.0, 36.0),
    (748.0, 250.0, 38.0),
    (672.0, 222.0, 28.0),
    (730.0, 222.0, 28.0),
    (800.0, 286.0, 11.0),
    (824.0, 304.0, 6.0),
  ])
  label(pen, "#2c2655", large, 700.0, 238.0, 50.0)
  label(pen, "#5d5690", small, 700.0, 274.0, 16.0)
}
