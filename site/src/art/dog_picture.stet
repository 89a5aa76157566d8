// Paints a coat onto a figure.
import ../dog/coat { Coat }
import ../dog/figure { Figure, Part }
import ../geometry/curve
import ../geometry/ribbon { Ribbon }
import ./dye { cream, ink, line_color }
import ./markings { band, line_on, patch_on }
import ./picture { Layer, Mark, Picture, lines, patches }

pub fn paint(figure: Figure, coat: Coat) -> Picture {
  Part.all.map(part => {
    ribbon = figure.ribbon(part)
    Layer {
      outline: ribbon.outline().path(),
      edge: edge(figure, part),
      fill: coat.color,
      edge_color: line_color(coat.color),
      marks: markings.pattern(part, ribbon, coat) + details(part, ribbon, coat),
    }
  })
}

// The first part inks the whole dog's silhouette, so that the others can be left open at the root.
fn edge(figure: Figure, part: Part) -> Text {
  match part {
    :far_hind => figure.outlines().map(outline => outline.path()).join("")
    :near_hind | :body => figure.ribbon(part).path_beyond(1)
    :far_fore | :tail | :near_fore | :head | :ear => figure.ribbon(part).path_beyond(0)
  }
}

fn details(part: Part, ribbon: Ribbon, coat: Coat) -> List<Mark> {
  shade = patches([ribbon.outline()], ink, opacity: 0.2)
  match part {
    :far_hind | :far_fore => leg(ribbon, coat) + [shade]
    :near_hind | :near_fore => leg(ribbon, coat)
    :tail => if coat.has_white_tail_tip { [patches([band(ribbon, 5.0, 7.0)], cream)] } else { [] }
    :body => body(ribbon, coat)
    :head => muzzle(ribbon, coat) + face(ribbon, coat)
    :ear => [shade]
  }
}

fn leg(ribbon: Ribbon, coat: Coat) -> List<Mark> {
  end = ribbon.end()
  var marks = List<Mark>()
  if coat.has_white_paws {
    marks.push(patches([band(ribbon, end - 2.6, end + 2.0)], cream))
  }

  toes = [-0.35, 0.35].map(across => line_on(ribbon, [(end - 0.2, across), (end + 1.0, across)]))
  marks.push(lines(toes, line_color(if coat.has_white_paws { cream } else { coat.color }), 0.45))
  marks
}

fn body(ribbon: Ribbon, coat: Coat) -> List<Mark> {
  var marks = List<Mark>()
  if coat.has_bib {
    upper_edge = [(2.2, 1.1), (3.0, 0.66), (4.0, 0.42), (5.0, 0.1), (6.0, 0.25), (7.0, 0.5)]
    lower_edge = [(7.3, 1.6), (6.0, 1.6), (5.0, 1.5), (4.0, 1.3), (3.0, 1.3)]
    marks.push(patches([patch_on(ribbon, upper_edge[..] + lower_edge[..])], cream))
  }

  collar = line_on(ribbon, [(5.9, -1.4), (5.8, 0.0), (5.9, 1.4)])
  studs = [-0.6, 0.0, 0.6].map(across => curve.circle(ribbon.at(5.81, across), 0.7))
  marks + [lines([collar], ink, 5.4), lines([collar], coat.collar, 4.4), patches(studs, cream)]
}

fn muzzle(head: Ribbon, coat: Coat) -> List<Mark> {
  // Thin washes, one over another, fade the muzzle into the coat.
  washes = List.filled_by(8, step => band(head, 2.2 + 0.12 * F64(step), 5.5))
  var marks: List<Mark> = match coat.muzzle {
    :plain => []
    :dark => washes.map(wash => patches([wash], ink, opacity: 0.08))
    :frosted => washes.map(wash => patches([wash], cream, opacity: 0.14))
  }

  if coat.has_blaze {
    blaze = [
      (0.7, -1.2), (1.5, -0.8), (2.3, -0.5), (3.1, 0.2), (3.4, 1.5), (5.5, 1.5), (5.5, -1.6),
      (2.0, -1.6),
    ]
    marks.push(patches([patch_on(head, blaze)], cream))
  }

  marks
}

fn face(head: Ribbon, coat: Coat) -> List<Mark> {
  around_eye = if coat.pattern == :patched { coat.marking_color } else { coat.color }
  closed_eye = line_on(head, [(1.15, -0.3), (1.5, -0.08), (1.9, -0.25)])
  mouth = line_on(head, [(2.0, 0.32), (2.4, 0.48), (3.2, 0.5), (4.3, 0.55)])
  [
    lines([closed_eye], line_color(around_eye), 0.9),
    lines([mouth], ink, 0.5),
    patches([curve.circle(head.at(4.15, -0.45), 2.1)], ink),
  ]
}
