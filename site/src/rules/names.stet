import ./bird { BirdId, founder }

const names: List<Text> = """
  Pip Hazel Moss Tansy Fig Juniper Clover Sorrel Basil Poppy Rowan Nettle Quince Ivy Burr Maple
  Dill Olive Sedge Willow Yarrow Fern Alder Plum Teasel Rue Cress Laurel Barley Myrtle Flax Aster
  Reed Sage Thistle Daisy Cedar Mallow Briar Vetch Lupin Heath Anise Sloe Birch Cicely Fennel Iris
  Larch Mint Orris Pansy Rush Senna Tulip Viola Woad Yew Zinnia Elm
  """.words()
  .list()
  .map(word => "{word}")

// Once the names run out, they go round again with a number.
pub fn name(id: BirdId) -> Text {
  if id == founder { return "Old Bramble" }
  (round, index) = ((id - 1) / names.size, (id - 1) % names.size)
  if round == 0 { names[index] } else { "{names[index]} {round + 1}" }
}

expect name(1) == "Pip" and name(60) == "Elm" and name(61) == "Pip 2"
expect Set.of(names).size == names.size
