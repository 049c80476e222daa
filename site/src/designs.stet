// Chambers to start from, each with a blower setting that suits raw beans.
import vectors { vec2 }
import ./chamber { Chamber, Jet, Percent }

pub table Design | title: Str | blower: Percent | celsius: Int {
  fountain       | "Fountain" | 80              | 270
  twins          | "Twins"    | 60              | 275
  bucket         | "Bucket"   | 70              | 280
}

type Line = List<(F64, F64)>

pub fn Design.chamber(self) -> Chamber {
  match self {
    :fountain => build(
      mirrored([(13.0, 11.0), (11.0, 18.0), (11.0, 27.0), (27.4, 51.0), (30.0, 51.0)]),
      [Jet { column: 30, row: 50 }],
    )

    :twins => build(
      mirrored([(11.0, 13.0), (8.0, 20.0), (8.0, 33.0), (18.4, 51.0), (24.6, 51.0), (30.5, 41.0)]),
      [Jet { column: 21, row: 50, aim: 4 }, Jet { column: 39, row: 50, aim: -4 }],
    )

    // This one is bad on purpose. Beans lie still in its corners.
    :bucket =>
      build(mirrored([(10.0, 20.0), (10.0, 51.0), (30.0, 51.0)]), [Jet { column: 30, row: 50 }])
  }
}

// A line and its reflection about the middle of column 30.
fn mirrored(line: Line) -> List<Line> { [line, line.map(((x, y)) => (61.0 - x, y))] }

fn build(lines: [Line], take jets: chamber.Jets) -> Chamber {
  var built = Chamber { jets }
  for line in lines {
    for k in 1..line.size {
      built.draw(vec2(line[k - 1].0, line[k - 1].1), vec2(line[k].0, line[k].1))
    }
  }

  built
}
