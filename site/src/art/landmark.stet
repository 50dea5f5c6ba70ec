// The things that take up a whole square.
import ../rules/tile { Tile }
import ./shape {
  Drawing, arch, block, cross, dome, flag, gable, hall, hipped, oval, path, tower, tree, windows,
}

// A river has nothing here, since it's drawn to join its neighbors.
pub fn drawing(tile: Tile) -> Drawing {
  match tile {
    :church => church()
    :park => park()
    :school => school()
    :supermarket => supermarket()
    :car_park => car_park()
    :paving => paving()
    :green =>
      oval(:turf, 0, 2, 34, 25) + tree(:leaf, 14, 0, 9) + path(:line, "M-18 12v-4h14v4m-14-7h14")
    :bog => bog()
    :mound => dome(:turf, 0, 16, 64, 32)
      + path(:faint, "M-22 12l4-9M-12 12l2-12M12 12l-2-12M22 12l-4-9M0 12v-13")
    :hollow => hollow()
    :ruin => ruin()
    :manor => manor()
    :chapel => chapel()
    :mill => mill()
    :station => station()
    :gasworks => gasworks()
    :pond => pond()
    :windmill => windmill()
    :tenters => rack(:red, -5, -4) + rack(:blue, 5, 24)
    :gallows => gallows()
    :ferry => ferry()
    :wall => tower(0, 12, 3, 28) + block(:ink, 0, 1, 2, 6)
    :gate => gate()
    :market => stall(:red, 0, -8) + stall(:blue, -19, 22) + stall(:gorse, 19, 22)
    :castle => castle()
    :friary => friary()
    :warren => warren()
    :ford => oval(:ripple, 0, 0, 16, 13)
      + oval(:stone, -11, 1, 4, 3)
      + oval(:stone, 0, -1, 4, 3)
      + oval(:stone, 11, 1, 4, 3)
    :oak => oak()
    :well => well()
    :minster => minster()
    :fort => fort()
    :villa => villa()
    :arena => arena()
    :barrow => dome(:turf, 0, 16, 76, 30)
      + block(:stone, 0, 17, 18, 14)
      + block(:ink, 0, 17, 8, 11)
      + block(:stone, 0, 4, 24, 5)
    :stones => stones()
    else => []
  }
}

fn church() -> Drawing {
  hall(:stone, :slate, 10, 24, 40, 18)
    + block(:stone, -16, 24, 16, 34)
    + gable(:slate, -16, -10, 18, 26)
    + arch(:ink, -16, 24, 6, 10)
    + arch(:glass, 4, 20, 4, 9)
    + arch(:glass, 13, 20, 4, 9)
    + arch(:glass, 22, 20, 4, 9)
}

fn park() -> Drawing {
  path(:chalk, "M-32 26C-6 22-14-4 6-4S26-18 32-26")
    + tree(:leaf, -20, -4, 11)
    + tree(:pine, 22, 26, 10)
    + tree(:leaf, 2, -14, 7)
    + oval(:red, 2, 20, 4, 2)
}

fn school() -> Drawing {
  hall(:brick, :slate, 0, 18, 56, 18)
    + block(:brick, 0, 18, 16, 28)
    + gable(:slate, 0, -10, 22, 12)
    + oval(:plaster, 0, -3, 3, 3)
    + arch(:ink, 0, 18, 6, 10)
    + windows(-18, 11, 2, 8)
    + windows(18, 11, 2, 8)
}

fn supermarket() -> Drawing {
  block(:tarmac, 0, 30, 64, 18)
    + block(:plaster, 0, 12, 64, 24)
    + block(:blue, 0, -8, 68, 8)
    + block(:glass, 0, 12, 44, 12)
    + path(:line, "M-8 12V0M8 12V0")
    + car(:red, -16, 26)
    + car(:plaster, 14, 26)
}

fn car(paint: shape.Paint, x: Int, y: Int) -> Drawing {
  hipped(:glass, x, y - 4, 10, 4)
    + block(paint, x, y, 16, 5)
    + oval(:ink, x - 4, y, 1, 1)
    + oval(:ink, x + 4, y, 1, 1)
}

fn car_park() -> Drawing {
  block(:tarmac, 0, 26, 66, 52)
    + path(:chalk, "M-11-22v17M11-22v17M-11 22v-17M11 22v-17")
    + car(:red, -22, -8)
    + car(:plaster, 22, -8)
    + car(:blue, 0, 18)
}

fn paving() -> Drawing {
  oval(:stone, 0, 0, 34, 30)
    + path(:faint, "M-30-10h60M-30 10h60M-11-26v52M11-26v52")
    + path(:line, "M20-2v-24")
    + block(:sand, 20, -24, 6, 6)
    + pigeon(-14, 4)
    + pigeon(0, 17)
}

fn pigeon(x: Int, y: Int) -> Drawing { oval(:slate, x, y, 4, 2) + oval(:slate, x + 4, y - 3, 2, 2) }

fn reeds(x: Int, y: Int) -> Drawing { path(:line, "M{x} {y}l-4-9M{x} {y}v-13M{x} {y}l4-9") }

fn bog() -> Drawing {
  oval(:water, -12, -8, 17, 7)
    + oval(:water, 14, 10, 16, 6)
    + oval(:water, -14, 21, 9, 4)
    + reeds(14, -8)
    + reeds(-26, 9)
    + reeds(-2, 10)
    + reeds(24, 26)
}

fn hollow() -> Drawing {
  oval(:turf, 0, 0, 34, 24)
    + oval(:pine, 0, 3, 20, 12)
    + path(:faint, "M0-22v10M-16-19l4 9M16-19l-4 9M-29-8l9 4M29-8l-9 4M-29 10l7-2M29 10l-7-2")
}

fn ruin() -> Drawing {
  path(:stone, "M-28 20v-34l6-8l5 9l5-2v11l7 3l3 10h10l3-12l7 3l2-8l7 5v23z")
    + arch(:ink, -18, 8, 8, 16)
    + dome(:leaf, 4, 21, 18, 8)
    + block(:stone, 20, 28, 8, 4)
    + block(:stone, -10, 28, 6, 4)
}

fn manor() -> Drawing {
  block(:brick, 0, -8, 6, 14)
    + hall(:brick, :clay, 0, 18, 44, 20)
    + wing(-22)
    + wing(22)
    + arch(:ink, 0, 18, 6, 10)
    + windows(0, 5, 3, 8)
}

fn wing(x: Int) -> Drawing {
  block(:plaster, x, 22, 18, 24)
    + gable(:clay, x, -2, 22, 14)
    + windows(x, 7, 2, 7)
    + windows(x, 16, 2, 7)
}

fn chapel() -> Drawing {
  block(:stone, 0, 22, 28, 22)
    + gable(:clay, 0, 0, 36, 20)
    + cross(0, -20)
    + arch(:ink, 0, 22, 8, 14)
}

fn chimney(x: Int, y: Int) -> Drawing {
  path(:brick, "M{x - 4} {y}l1-46h6l1 46z")
    + oval(:plaster, x + 5, y - 52, 5, 3)
    + oval(:plaster, x + 14, y - 56, 4, 2)
}

fn mill() -> Drawing {
  chimney(-26, 24)
    + hall(:brick, :slate, 6, 24, 52, 30)
    + windows(6, 2, 6, 8)
    + windows(6, 10, 6, 8)
    + windows(6, 18, 6, 8)
}

fn station() -> Drawing {
  hall(:brick, :slate, 4, 4, 52, 18)
    + windows(4, -5, 5, 9)
    + path(:line, "M-38 27h76M-34 25v5m10 0v-5m10 0v5m10 0v-5m10 0v5m10 0v-5m10 0v5m10 0v-5")
    + block(:ink, -22, 14, 4, 8)
    + block(:pine, -14, 23, 24, 9)
    + block(:pine, -3, 23, 10, 15)
    + block(:red, 18, 23, 26, 11)
    + oval(:ink, -19, 24, 2, 2)
    + oval(:ink, -5, 24, 2, 2)
    + oval(:plaster, -25, 1, 4, 3)
}

fn gasworks() -> Drawing {
  chimney(22, 24)
    + dome(:slate, -10, -4, 40, 8)
    + block(:slate, -10, 24, 40, 28)
    + path(:line, "M-32 24v-40h44v40M-17 24v-40M-3 24v-40M-32 4h44")
    + hall(:brick, :slate, 25, 26, 18, 10)
}

fn pond() -> Drawing {
  path(:water, "M-36 0c0-20 20-26 38-24s36 10 34 26s-18 24-38 22s-34-8-34-24z")
    + reeds(-28, -10)
    + reeds(28, 20)
    + path(:plaster, "M-8 0h10v-6a3 3 0 0 1 6 0l3 1l-3 1c2 12-14 14-16 4z")
    + path(:chalk, "M-22 10h8M12-12h10")
}

fn windmill() -> Drawing {
  path(:plaster, "M-13 30l5-36h16l5 36z")
    + dome(:oak, 0, -6, 18, 10)
    + arch(:ink, 0, 30, 6, 10)
    + path(
      :sand,
      "M0-8l22-22l6 6l-17 17zM0-8l22 22l-6 6l-17-17zM0-8l-22 22l-6-6l17-17zM0-8l-22-22l6-6l17 17z",
    )
}

fn rack(cloth: shape.Paint, x: Int, y: Int) -> Drawing {
  block(cloth, x, y - 5, 52, 13)
    + path(:line, "M{x - 26} {y}v-22M{x - 9} {y}v-22M{x + 9} {y}v-22M{x + 26} {y}v-22")
}

fn gallows() -> Drawing {
  dome(:turf, 0, 28, 52, 10)
    + path(:oak, "M-14 22v-48h32v5h-27v43z")
    + path(:line, "M-9-10l11-11M12-21v12a3 4 0 1 0 .1 0")
}

fn ferry() -> Drawing {
  path(:line, "M-24-2h48M-24 4v-12M24 4v-12M2 4v-9")
    + oval(:red, 2, -8, 3, 3)
    + path(:oak, "M-16 2h32l-6 9h-20z")
}

fn gate() -> Drawing {
  tower(0, 18, 4, 34)
    + tower(-18, 20, 2, 44)
    + tower(18, 20, 2, 44)
    + arch(:ink, 0, 18, 14, 20)
    + flag(0, -16)
}

fn stall(awning: shape.Paint, x: Int, y: Int) -> Drawing {
  block(:oak, x, y, 24, 6)
    + path(:line, "M{x - 11} {y}v-14M{x + 11} {y}v-14")
    + hipped(awning, x, y - 13, 30, 9)
}

fn castle() -> Drawing {
  dome(:turf, 0, 30, 80, 16)
    + tower(0, 10, 4, 38)
    + flag(0, -28)
    + tower(0, 24, 6, 22)
    + tower(-26, 26, 2, 36)
    + tower(26, 26, 2, 36)
    + arch(:ink, 0, 24, 10, 13)
    + windows(0, -12, 2, 10)
}

fn friary() -> Drawing {
  block(:stone, 0, -8, 12, 18)
    + gable(:slate, 0, -26, 16, 10)
    + hall(:stone, :slate, 0, 8, 60, 16)
    + cross(-24, -20)
    + hall(:plaster, :clay, 0, 28, 48, 11)
    + [-15, -5, 5, 15].flat_map(x => arch(:ink, x, 28, 4, 7))
}

fn warren() -> Drawing {
  dome(:turf, -12, -4, 44, 16)
    + dome(:ink, -12, -4, 8, 6)
    + dome(:turf, 16, 12, 36, 14)
    + dome(:ink, 16, 12, 8, 6)
    + oval(:plaster, -16, 21, 8, 6)
    + oval(:plaster, -11, 8, 1, 5)
    + oval(:plaster, -7, 8, 1, 5)
    + oval(:plaster, -8, 15, 4, 4)
}

fn oak() -> Drawing {
  path(:oak, "M-11 32q7-8 5-28h12q-2 20 5 28z")
    + path(
      :leaf,
      "M-24 10a13 13 0 0 1-4-24a15 15 0 0 1 18-15a14 14 0 0 1 24 2a14 14 0 0 1 16 16a12 12 0 0 1-8 21z",
    )
    + path(:faint, "M-16-8q5 5 10 0M4-16q5 5 10 0M8 0q5 5 10 0")
}

fn well() -> Drawing {
  block(:stone, 0, 24, 30, 13)
    + oval(:water, 0, 11, 15, 4)
    + path(:line, "M-14 11v-20M14 11v-20M0-8v10")
    + gable(:thatch, 0, -7, 40, 14)
    + cross(0, -21)
}

fn minster() -> Drawing {
  hall(:oak, :thatch, 0, 24, 64, 16)
    + block(:stone, 0, 24, 20, 40)
    + gable(:thatch, 0, -16, 26, 14)
    + cross(0, -30)
    + arch(:ink, 0, 24, 8, 13)
    + windows(0, -4, 2, 7)
}

fn fort() -> Drawing {
  block(:sand, 0, 24, 60, 44)
    + hall(:plaster, :clay, -12, 4, 16, 7)
    + hall(:plaster, :clay, 12, 4, 16, 7)
    + block(:oak, 0, 28, 60, 10)
    + [(-30, -14), (30, -14), (-30, 29), (30, 29)].flat_map(
      ((x, y)) => block(:oak, x, y, 10, 14) + gable(:clay, x, y - 14, 14, 6)
    )
    + arch(:ink, 0, 28, 10, 9)
    + flag(0, -20)
}

fn villa() -> Drawing {
  hall(:plaster, :clay, 0, 10, 64, 16)
    + block(:plaster, 0, 14, 26, 20)
    + gable(:clay, 0, -6, 32, 12)
    + path(:line, "M-8 14v-20M-3 14v-20M3 14v-20M8 14v-20")
    + windows(-22, 4, 2, 7)
    + windows(22, 4, 2, 7)
    + block(:water, 0, 28, 26, 8)
}

fn arena() -> Drawing {
  path(:stone, "M-36-6v16a36 20 0 0 0 72 0v-16z")
    + oval(:stone, 0, -6, 36, 20)
    + oval(:sand, 0, -4, 22, 11)
    + [(-26, 21), (-13, 26), (0, 27), (13, 26), (26, 21)].flat_map(
      ((x, y)) => arch(:ink, x, y, 4, 8)
    )
}

fn stones() -> Drawing {
  feet = [(0, -14), (-20, -9), (20, -9), (-32, 6), (32, 6), (-26, 22), (26, 22), (-9, 30), (9, 30)]
  feet.flat_map(((x, y)) => path(:stone, "M{x - 4} {y}l1-13l4-3l3 4v12z"))
}
