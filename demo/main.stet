// Prints an SVG of the answers to "What do you love about this town?", in the shape of a heart.

import markup
import random
import wordcloud { Cloud, Item, Mask, Options }
import ./lettering { Lettering }

// The most popular answers come first.
const answers = """
  people river parks music markets coffee friendly quiet history bridges cycling library food trees
  festivals safe schools beach art walkable bakeries sunsets neighbors gardens theater trams hills
  harbor museums pubs clean family football castle murals birds lake swimming bookshops jazz cafes
  trails pizza cinema snow autumn ferries lights diverse cozy rooftops fountains dogs orchards choirs
  boats playgrounds cobbles bells picnics kindness spring noodles galleries rowing meadows lanes
  chess squares views cheese dancing forest pier stars tea cats fog pace buskers canals honey zoo
  rain towers poetry skating crafts blossom ducks fairs home air wine sky fun calm sun sea
  """

const colors: List<Text> = ["#b3123f", "#e4572e", "#6a1b6d", "#d81b75", "#24527a", "#c98600"]

fn survey() -> List<Item<Text>> {
  var items = List<Item<Text>>()
  for rank, word in answers.words() {
    items.push(Item { value: word, weight: 900.0 / F64(rank + 1) })
  }

  // Icons that weigh next to nothing fill whatever gaps are left.
  for i in 0..600 {
    items.push(Item { value: if i % 3 == 0 { "★" } else { "♥" }, weight: 0.0 })
  }

  items
}

fn heart(side: Size) -> Mask {
  Mask.of(side, side, (column, row) => {
    x = 2.4 * F64(column) / F64(side) - 1.2
    y = 1.32 - 2.4 * F64(row) / F64(side)
    (x * x + y * y - 1.0).powi(3) <= x * x * y.powi(3)
  })
}

fn svg_of(cloud: Cloud, items: [Item<Text>], silhouette: Mask) -> Html {
  var paths = List<Html>()
  for rank, placed in cloud.placed {
    lettering = Lettering.of(items[placed.item].value, placed.size, placed.rotation)
    var moves = ""
    for stroke in lettering.strokes {
      moves.add(
        "M{(F64(placed.x) + stroke.from.x).to_fixed(1)} {(F64(placed.y) + stroke.from.y).to_fixed(1)}"
      )
      moves.add(
        "L{(F64(placed.x) + stroke.to.x).to_fixed(1)} {(F64(placed.y) + stroke.to.y).to_fixed(1)}"
      )
    }

    color = colors[rank % colors.size]
    paths.push("""
      <path stroke="{color}" stroke-width="{lettering.pen_width.to_fixed(1)}" d="{moves}"/>
      """)
  }

  """
    <svg xmlns="http://www.w3.org/2000/svg" viewBox="0 0 {silhouette.width} {silhouette.height}" stroke-linecap="round">{paths}</svg>
    """
}

fn main() {
  (items, silhouette) = (survey(), heart(800))
  var rng = random.new(7)
  cloud = wordcloud.arrange(
    items,
    silhouette,
    edit rng,
    (word, size, rotation) => Lettering.of(word, size, rotation).mask(),
    Options { min_size: 11, max_size: 240, rotations: [0, 0, 0, -90], padding: 2 },
  )

  Console.print(svg_of(cloud, items, silhouette).xml())
  Log.line("placed {cloud.placed.size} and left out {cloud.left_out.size}, at scale {cloud.scale}")
}
