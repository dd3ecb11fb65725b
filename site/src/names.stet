// Each sheep's name follows from her id.
import ./rules/sheep { Sheep }

const name_list = """
  Agnes Bramble Clover Mabel Dolly Edith Fern Gertie Hazel Ivy Juniper Kitty Lettie Maud Nettle
  Olive Pearl Quince Rosie Sorrel Tansy Una Violet Winnie Yarrow Zelda Barbara Crumpet Dot Enid
  Flossie Gwen Hattie Iris Joan Lavender Muffin Nora Opal Poppy Ruth Sybil Thistle Ursula Vera
  Willow Biscuit Cotton Daphne Eunice Fleecia Gladys Heather Ida Jemima Merino Nutmeg Prudence
  """

const names = name_list.words().map(name => "{name}")

// Once the names run out they come round again, as in "Mabel II".
pub fn name(member: Sheep) -> Text {
  round = member.id.floor_div(names.size)
  given = names[member.id.floor_mod(names.size)]
  if round == 0 { given } else { "{given} {roman(round + 1)}" }
}

const numerals = [
  (100, "C"), (90, "XC"), (50, "L"), (40, "XL"), (10, "X"), (9, "IX"), (5, "V"), (4, "IV"),
  (1, "I"),
]

// Digits would be mistaken for the number that she wears.
fn roman(number: Int) -> Text {
  var text = "", left = number
  for (value, letters) in numerals {
    text.add(letters.repeat(max(left / value, 0)))
    left = left % value
  }

  text
}
