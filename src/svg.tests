fn drawing(body: Str) -> Silhouette { parse("<svg viewBox='0 0 10 20'>\n{body}</svg>") }

const square = "<rect width='1' height='1'/>"

test "each kind of figure is where it should be" {
  figure = each(
    "<path d='M1 2h4v4z'/>",
    "<polygon points='1,2 5,2 5,6'/>",
    "<polyline points='1,2 5,2 5,6'/>",
    "<rect x='1' y='2' width='4px' height='4' rx='9'/>",
    "<circle cx='3' cy='4' r='2'/>",
    "<ellipse cx='3' cy='2' rx='2' ry='1' transform='scale(1 2)'/>",
    "<g transform='translate(1 2)'><g transform='scale(4)'>{square}</g></g>",
  )

  bounds = geometry.bounds_of(drawing(figure).shapes[0].outline)
  expect (bounds.low - point(1.0, 2.0)).length() < 1e-6
  expect (bounds.high - point(5.0, 6.0)).length() < 1e-6
}

test "the page is the viewBox, or else just holds the shapes" {
  expect drawing(square).page.high == point(10.0, 20.0)
  expect parse("<svg>{square}</svg>").page.high == point(1.0, 1.0)
}

test "with no viewBox, the page ends at a curve and not at its handles" {
  expect parse("<svg><path d='M0 0C200 0 200 100 0 100Z'/></svg>").page.high == point(150.0, 100.0)
}

fn page_of(attributes: Str) -> Point {
  parse("<svg viewBox='0 0 10 20' {attributes}>{square}</svg>").page.high
}

test "a page is stretched, however that's written" {
  attributes = each(
    "width='200' height='100' preserveAspectRatio=' none '",
    "width='2e2' height=' 75PT ' preserveAspectRatio='none slice'",
    "width='2in' height='+96px' preserveAspectRatio='defer none'",
    "width='9' style='width: 2cm; height: 10mm' preserveAspectRatio='&#110;one'",
  )

  expect (page_of(attributes) - point(10.0, 5.0)).length() < 1e-9
}

test "a page isn't stretched if a side is left to the viewer, or it already has those proportions" {
  size = each(
    "",
    "width='200'",
    "height='100'",
    "width='auto' height='100'",
    "width='200' height='100%'",
    "width='7cm' height='140mm'",
  )

  expect page_of("{size} preserveAspectRatio='none'") == point(10.0, 20.0)
}

test "a size that can't be understood is refused, but only if it would stretch the page" {
  bad = each("6em", "", "0", "-5", "5 px", "px", "%", "inherit", "1e999", "nan", "calc(1in)", "&a;")
  size = each("width='{bad}' height='1'", "width='1' height='{bad}'", "width='5%' height='{bad}'")
  expect page_of("{size} preserveAspectRatio='none'") fails BadSvg { .. }

  expect page_of(size) == point(10.0, 20.0)
  expect page_of("{size} preserveAspectRatio='xMinYMid slice'") == point(10.0, 20.0)
  expect parse("<svg {size} preserveAspectRatio='none'>{square}</svg>").page.high == point(1.0, 1.0)
}

test "a bad viewBox is reported before the shapes' faults, and a bad size after them" {
  bad_size = "viewBox='0 0 1 1' width='6em' height='1' preserveAspectRatio='none'"
  (attributes, body, message) = each<(Str, Str, Text)>(
    ("viewBox='0 0 0 1'", "<use/>", "line 1: <svg>: the viewBox isn't a rectangle"),
    (bad_size, "", "it has no filled shape"),
    (
      bad_size,
      square,
      "line 1: <svg>: to stretch the page, width has to be over 0, in px, pt, pc, mm, cm or in",
    ),
  )

  expect parse("<svg {attributes}>{body}</svg>") fails BadSvg { message }
}

test "only what's filled and shown counts" {
  unseen = each(
    "<defs>{square}<use/></defs>",
    "<g fill='none'>{square}</g>",
    "<g fill='red' style='stroke: red; fill: none'>{square}</g>",
    "<g fill='transparent'>{square}</g>",
    "<g opacity='0'>{square}</g>",
    "<g style='fill-opacity: 0%'>{square}</g>",
    "<g display='none'>{square}<text/></g>",
    "<g visibility='hidden'>{square}</g>",
    "<style>.a \{ fill: red }</style>",
  )

  expect drawing(unseen + square).shapes.size == 1
}

test "the fill rule is inherited" {
  shapes = drawing("<g fill-rule='evenodd'>{square}</g>{square}").shapes
  expect shapes.map(shape => shape.rule) == [:even_odd, :nonzero]
}

test "what can't be understood is refused" {
  (body, message) = each(
    ("", "it has no filled shape"),
    ("<use href='#a'/>", "line 2: <use>: this isn't supported, so convert it to a path"),
    ("<g mask='url(#a)'/>", "line 2: <g>: mask isn't supported, so apply it to the shape itself"),
    ("<circle r='50%'/>", "line 2: <circle>: r has to be a plain number"),
    ("<path d='M1'/>", "line 2: <path>: expected a number"),
    ("<g>", "line 2: </svg> doesn't close the open element"),
    (
      "<style>.a \{ fill: none }</style>",
      "line 2: <style>: a style sheet isn't supported, so export with inline styles",
    ),
  )

  expect drawing(body) fails BadSvg { message }
  expect parse(each("", "<html/>")) fails BadSvg { message: "it isn't an SVG file" }
}

// As in many exported files, a frame that can't be seen lies around the real shape.
test "a frame that can't be seen isn't part of the silhouette" {
  hiding = each(
    "fill='rgba(0,0,0,0)'",
    "fill='#ffffff00'",
    "fill='None'",
    "style='fill:none !important'",
    "style='/* frame */ fill:none'",
    "opacity='-1'",
  )

  expect drawing("<rect width='10' height='20' {hiding}/>{square}").shapes.size == 1
}

test "a frame that's hidden by a style sheet or an entity is refused" {
  frame = each(
    "<style>.a\{fill:#fff0}</style><rect class='a' width='10' height='20'/>",
    "<style>@import 'a.css';</style><rect class='a' width='10' height='20'/>",
    "<rect style='&st0;' width='10' height='20'/>",
  )

  expect drawing(frame + square) fails BadSvg { .. }
}

// Ways to write one property of a shape. The last three needn't be supported.
type Spelling =
  | attribute
  | style
  | capitals
  | commented
  | important
  | beside_a_string
  | on_a_group
  | in_a_sheet
  | by_entity
  | escaped

fn Spelling.is_optional(self) -> Bool { self is :in_a_sheet | :by_entity | :escaped }

// The drawing has a square, and then a frame with the property.
fn framed(name: Str, value: Str, spelling: Spelling) -> Silhouette {
  frame = "<rect id='frame' width='10' height='20'"
  styled = match spelling {
    :attribute => "{frame} {name}='{value}'/>"
    :style => "{frame} style=' {name} : {value} ;'/>"
    :capitals => "{frame} style='{name.upper_ascii()}:{value.upper_ascii()}'/>"
    :commented => "{frame} style='/* a; */{name}:/**/{value}'/>"
    :important => "{frame} style='{name}:{value} ! important; {name}:inherit'/>"
    :beside_a_string => "{frame} style='{name}:{value};font:&quot;a;{name}:inherit;&quot;'/>"
    :on_a_group => "<g style='{name}:{value}'>{frame}/></g>"
    :in_a_sheet => "{frame}/><style><![CDATA[#frame \{ {name}: {value} }]]></style>"
    :by_entity => "{frame} {name}='&#{value[0]};{value[1..]}'/>"
    :escaped => "{frame} style='\\{Int(name[0]).hex(6)}{name[1..]}:{value}'/>"
  }

  drawing("<linearGradient id='G'/>{square}{styled}")
}

test "a shape that a viewer wouldn't show is never filled, however that's written" {
  (name, value) = each(
    ("fill", "none"),
    ("fill", "transparent"),
    ("fill", "#1230"),
    ("fill", "#11223300"),
    ("fill", "rgba(1, 2, 3, 0)"),
    ("fill", "hsl(0 0% 0% / 0%)"),
    ("fill-opacity", "0.0"),
    ("fill-opacity", "-5%"),
    ("opacity", "0e3"),
    ("opacity", "-.5"),
    ("display", "none"),
    ("visibility", "hidden"),
    ("visibility", "collapse"),
  )

  spelling = each(Spelling.all)
  silhouette = framed(name, value, spelling) catch _ {
    expect spelling.is_optional()
    return
  }

  expect silhouette.shapes.size == 1
}

test "a shape that a viewer would show is filled, however that's written" {
  (name, value) = each(
    ("fill", "white"),
    ("fill", "#11223301"),
    ("fill", "rgb(0, 0, 0)"),
    ("fill", "#f00 icc-color(print, 0, 1, 1, 0)"),
    ("fill", "currentColor"),
    ("fill", "url(#G)"),
    ("fill", `url("#G") none`),
    ("fill", "inherit"),
    ("fill-opacity", "null"),
    ("opacity", "50%"),
    ("color", "#000"),
    ("display", "inline"),
    ("visibility", "visible"),
    ("fill-rule", "nonzero"),
    ("clip-path", "none"),
    ("stroke", "none"),
  )

  spelling = each(Spelling.all.filter(one => one is not :by_entity | :escaped))
  expect framed(name, value, spelling).shapes.map(shape => shape.rule) == [:nonzero, :nonzero]
}

test "a hole is never filled, however its rule is written" {
  spelling = each(Spelling.all)
  silhouette = framed("fill-rule", "evenodd", spelling) catch _ {
    expect spelling.is_optional()
    return
  }

  expect silhouette.shapes[1].rule == :even_odd
}

test "a value that isn't understood is refused, and not taken for the usual one" {
  name = each("fill", "fill-opacity", "fill-rule", "opacity", "color", "display", "visibility")
  value = each("var(--a)", "calc(1 - 1)", "url(#missing)", "&a;", `\6e one`)
  expect framed(name, value, each(Spelling.all)) fails BadSvg { .. }
}

test "what may move, cut or clear a shape is refused, however it's written" {
  (name, value) = each(
    ("clip-path", "circle(1px)"),
    ("mask-image", "url(a.png)"),
    ("transform-box", "fill-box"),
    ("translate", "5px"),
    ("rotate", "5deg"),
    ("scale", "0.5"),
    ("color", "transparent"),
  )

  expect framed(name, value, each(Spelling.all)) fails BadSvg { .. }
}

test "a figure's size can be in its style" {
  shapes = drawing("<rect width='9' height='9' style='width: 1px; HEIGHT: 2px'/>").shapes
  expect geometry.bounds_of(shapes[0].outline).high == point(1.0, 2.0)
}

test "a file is refused if a viewer might show other shapes than the ones read" {
  file = each(
    "<?xml-stylesheet href='a.css'?><svg>{square}</svg>",
    "<svg><style>rect \{ width: 2px }</style>{square}</svg>",
    "<svg><g fill='none'>{square}</g>{square}<style>rect \{ fill: red }</style></svg>",
    "<svg transform='rotate(9)'>{square}</svg>",
    "<svg xmlns:s='http://www.w3.org/2000/svg'><s:circle r='9'/>{square}</svg>",
    "<svg><g systemLanguage='fr'>{square}</g></svg>",
    "<svg><rect width='1' height='1' rx='-5'/></svg>",
    "<svg><path d='M0 0H9V9Z' style='d: none'/></svg>",
  )

  expect parse(file) fails BadSvg { .. }
}

test "what drawing programs add to a file is passed over" {
  file = """
    <?xml version="1.0"?>
    <!DOCTYPE svg [<!ENTITY ns_svg "http://www.w3.org/2000/svg">]>
    <svg xmlns="&ns_svg;" transform="rotate(0)" style="width:100%;enable-background:new 0 0 1 1;">
      <style type="text/css">g &gt; .st0\{fill:#231F20;} a:hover\{stroke:red}</style>
      <sodipodi:namedview opacity="x"/><metadata><dc:title>A &amp; B</dc:title></metadata>
      <path class="st0" d="M0 0H1V1Z" style="font-family:'A&amp;B';-inkscape-stroke:none;mask:none"/>
    </svg>
    """

  expect parse(file).shapes.size == 1
}
