fn drawing(body: Str) -> Silhouette { parse("<svg viewBox='0 0 10 20'>\n{body}</svg>") }

const square = "<rect width='1' height='1'/>"

test "each kind of figure is where it should be" {
  figure = each(
    "<path d='M1 2h4v4z'/>",
    "<polygon points='1,2 5,2 5,6'/>",
    "<polyline points='1,2 5,2 5,6'/>",
    "<rect x='1' y='2' width='4px' height='4' rx='9'/>",
    "<circle cx='3' cy='4' r='2'/>",
    "<ellipse cx='3' cy='2' rx='2' ry='1' transform='scale(1 2)'/>",
    "<g transform='translate(1 2)'><g transform='scale(4)'>{square}</g></g>",
  )

  bounds = geometry.bounds_of(drawing(figure).shapes[0].outline)
  expect (bounds.low - point(1.0, 2.0)).length() < 1e-6
  expect (bounds.high - point(5.0, 6.0)).length() < 1e-6
}

test "the page is the viewBox, or else just holds the shapes" {
  expect drawing(square).page.high == point(10.0, 20.0)
  expect parse("<svg>{square}</svg>").page.high == point(1.0, 1.0)
}

test "only what's filled and shown counts" {
  unseen = each(
    "<defs>{square}<use/></defs>",
    "<g fill='none'>{square}</g>",
    "<g fill='red' style='stroke: red; fill: none'>{square}</g>",
    "<g fill='transparent'>{square}</g>",
    "<g opacity='0'>{square}</g>",
    "<g style='fill-opacity: 0%'>{square}</g>",
    "<g display='none'>{square}<text/></g>",
    "<g visibility='hidden'>{square}</g>",
    "<style>.a \{ fill: red }</style>",
  )

  expect drawing(unseen + square).shapes.size == 1
}

test "the fill rule is inherited" {
  shapes = drawing("<g fill-rule='evenodd'>{square}</g>{square}").shapes
  expect shapes.map(shape => shape.rule) == [:even_odd, :nonzero]
}

test "what can't be understood is refused" {
  (body, message) = each(
    ("", "it has no filled shape"),
    ("<use href='#a'/>", "line 2: <use>: this isn't supported, so convert it to a path"),
    ("<g mask='url(#a)'/>", "line 2: <g>: mask isn't supported, so apply it to the shape itself"),
    ("<circle r='50%'/>", "line 2: <circle>: r has to be a plain number"),
    ("<path d='M1'/>", "line 2: <path>: expected a number"),
    ("<g>", "line 2: </svg> doesn't close the open element"),
    (
      "<style>.a \{ fill: none }</style>",
      "line 2: <style>: a style sheet isn't supported, so export with inline styles",
    ),
  )

  expect drawing(body) fails BadSvg { message }
  expect parse(each("", "<html/>")) fails BadSvg { message: "it isn't an SVG file" }
}

// As in many exported files, a frame that can't be seen lies around the real shape.
test "a frame that can't be seen isn't part of the silhouette" {
  hiding = each(
    "fill='rgba(0,0,0,0)'",
    "fill='#ffffff00'",
    "fill='None'",
    "style='fill:none !important'",
    "style='/* frame */ fill:none'",
    "opacity='-1'",
  )

  expect drawing("<rect width='10' height='20' {hiding}/>{square}").shapes.size == 1
}

test "a frame that's hidden by a style sheet or an entity is refused" {
  frame = each(
    "<style>.a\{fill:#fff0}</style><rect class='a' width='10' height='20'/>",
    "<style>@import 'a.css';</style><rect class='a' width='10' height='20'/>",
    "<rect style='&st0;' width='10' height='20'/>",
  )

  expect drawing(frame + square) fails BadSvg { .. }
}
