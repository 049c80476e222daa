// Chambers to start from, each with settings that suit raw beans.
import vectors { vec2 }
import ./chamber { Chamber, Jet, Percent }

pub table Design | title: Str | blower: Percent | celsius: Int {
  fountain       | "Fountain" | 80              | 270
  twins          | "Twins"    | 57              | 265
  chimney        | "Chimney"  | 65              | 270
  wave           | "Wave"     | 57              | 270
  triplets       | "Triplets" | 50              | 260
  bucket         | "Bucket"   | 70              | 280
}

pub fn Design.chamber(self) -> Chamber {
  match self {
    :fountain => mirrored(
      [[(13.0, 11.0), (11.0, 18.0), (11.0, 27.0), (27.4, 51.0), (30.5, 51.0)]],
      [Jet { column: 30, row: 50 }],
    )
    :twins => mirrored(
      [[(11.0, 13.0), (8.0, 20.0), (8.0, 33.0), (18.4, 51.0), (24.6, 51.0), (30.5, 41.5)]],
      [Jet { column: 21, row: 50, aim: 4 }, Jet { column: 39, row: 50, aim: -4 }],
    )

    // The tube keeps the rising beans apart from those that are sinking.
    :chimney => mirrored(
      [[(9.0, 10.0), (9.0, 24.0), (27.4, 51.0), (30.5, 51.0)], [(26.0, 39.0), (26.0, 27.0)]],
      [Jet { column: 30, row: 50 }],
    )

    // The jet climbs one wall, and its curl throws the beans over onto a long slope. Some linger
    // there, which leaves the player something to improve.
    :wave => build(
      [
        [
          (20.0, 8.0), (15.0, 14.0), (13.0, 22.0), (13.5, 32.0), (16.0, 42.0), (19.4, 51.0),
          (25.6, 51.0), (43.0, 23.0), (45.0, 9.0),
        ],
      ],
      [Jet { column: 22, row: 50, aim: -15 }],
    )
    :triplets => mirrored(
      [
        [
          (6.0, 13.0), (4.0, 20.0), (4.0, 38.0), (11.4, 51.0), (17.6, 51.0), (22.5, 43.5),
          (27.4, 51.0), (30.5, 51.0),
        ],
      ],
      [
        Jet { column: 14, row: 50, aim: 14, strength: 92 },
        Jet { column: 30, row: 50 },
        Jet { column: 46, row: 50, aim: -14, strength: 92 },
      ],
    )

    // This one is bad on purpose. Beans lie still in its corners.
    :bucket => mirrored([[(10.0, 20.0), (10.0, 51.0), (30.5, 51.0)]], [Jet { column: 30, row: 50 }])
  }
}

// The corners of one wall.
type Line = List<(F64, F64)>

fn build(lines: List<Line>, take jets: chamber.Jets, is_mirrored: Bool = false) -> Chamber {
  var built = Chamber { jets }
  for line in lines {
    for k in 1..line.size {
      (from, to) = (vec2(line[k - 1].0, line[k - 1].1), vec2(line[k].0, line[k].1))
      built.draw(from, to)
      if is_mirrored { built.draw(chamber.reflection(from), chamber.reflection(to)) }
    }
  }

  built
}

fn mirrored(lines: List<Line>, take jets: chamber.Jets) -> Chamber {
  build(lines, jets, is_mirrored: true)
}
