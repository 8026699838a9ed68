// Reads an SVG file as a person would see it: by where things are drawn. It fails at any element or
// attribute that it doesn't know, since a `transform` or an `opacity` could move or hide anything.
import html

// `y` is the baseline. The program's own figures have no `width`, and wording has no `anchor`.
pub data Printed {
  x: Int,
  y: Int,
  size: Int,
  weight: Int,
  width: Int?,
  anchor: Text?,
  text: Text,
  layer: Int,  // What has a higher layer is painted later, and so on top.
}

pub data Frame { left: Int, top: Int, right: Int, bottom: Int }

// Only a block is filled in.
pub type Kind = block | outline | line | oval | circle

pub data Shape { kind: Kind, frame: Frame, color: Text, thickness: Int, layer: Int }

// One of the file's groups, which is a contest or the instructions.
pub data Group { texts: List<Printed> = [], shapes: List<Shape> = [] }

// `width`, `height`, `view_box`, `family` and `style_sheet` are as the file spells them.
pub data Page {
  width: Text,
  height: Text,
  view_box: Text,
  family: Text,
  ink: Text,  // the color of all the text
  style_sheet: Text = "",
  groups: List<Group> = [],
  loose_texts: List<Printed> = [],
  loose_shapes: List<Shape> = [],
}

table known_attributes(element: Str) -> Str {
  "svg"     => "xmlns width height viewbox font-family fill text-rendering style"
  "style"   => ""
  "g"       => ""
  "text"    => "x y font-size font-weight textlength lengthadjust text-anchor xml:space"
  "rect"    => "x y width height fill stroke stroke-width"
  "path"    => "d stroke stroke-width"
  "ellipse" => "cx cy rx ry fill stroke stroke-width"
  "circle"  => "cx cy r fill stroke stroke-width"
  else      => panic("the tests can't see what a <{element}> draws")
}

fn attribute(tag: html.Tag, name: Str) -> Text { tag.get(name) else panic("it has no {name}") }

fn number(tag: html.Tag, name: Str) -> Int {
  (tag.get(name) else "0").to_int() else panic("{name}")
}

pub fn page(svg: Str) -> Page {
  var found = Page { width: "", height: "", view_box: "", family: "", ink: "" }
  var is_in_group = false, is_in_style = false
  var open: Printed? = none
  for layer, token in html.tokens(svg) {
    if token is :start(tag) {
      expect tag.attributes.all(((name, _)) => known_attributes(tag.name).words().has(name))
    }

    match token {
      :start(tag) if tag.name == "svg" => {
        expect found.ink == "" and attribute(tag, "xmlns") == "http://www.w3.org/2000/svg"
        expect attribute(tag, "style") == "font-kerning: none; font-variant-ligatures: none"
        found.ink = attribute(tag, "fill")
        found.width = attribute(tag, "width")
        found.height = attribute(tag, "height")
        found.view_box = attribute(tag, "viewbox")
        found.family = attribute(tag, "font-family")
      }
      :start(tag) if tag.name == "style" => is_in_style = true
      :start(tag) if tag.name == "g" => {
        is_in_group = true
        found.groups.push(Group {})
      }
      :start(tag) if tag.name == "text" => {
        is_wording = tag.get("textlength") is not none
        expect not is_wording or tag.get("xml:space") == "preserve"
        expect not is_wording or tag.get("lengthadjust") == "spacingAndGlyphs"
        expect is_wording == (tag.get("text-anchor") is none)
        open = Printed {
          x: number(tag, "x"),
          y: number(tag, "y"),
          size: number(tag, "font-size"),
          weight: number(tag, "font-weight"),
          width: if is_wording { number(tag, "textlength") } else { none },
          anchor: tag.get("text-anchor").map(anchor => Text(anchor)),
          text: "",
          layer,
        }
      }
      :start(tag) => {
        shapes = found.shapes_of(tag, layer)
        if is_in_group {
          found.groups[found.groups.size - 1].shapes.append(shapes)
        } else {
          found.loose_shapes.append(shapes)
        }
      }
      :text(text) if is_in_style => found.style_sheet.add(text)
      :text(text) => if edit open is some(printed) { printed.text.add(text) }
      :end("style") => is_in_style = false
      :end("g") => is_in_group = false
      :end("text") => {
        printed = open.take() else panic("a text ends after it starts")
        if is_in_group {
          found.groups[found.groups.size - 1].texts.push(printed)
        } else {
          found.loose_texts.push(printed)
        }
      }
      else => {}
    }
  }

  // These matter to a program that reads SVG as XML, though not to the tokens of HTML.
  expect svg.starts_with(`<?xml version="1.0" encoding="UTF-8"?>`) and svg.contains(` viewBox="`)
  lines = found.texts().count(text => text.width is not none)
  expect svg.count(` textLength="`) == lines and svg.count(` lengthAdjust="`) == lines
  found
}

pub fn Page.whole(self) -> Frame {
  [left, top, right, bottom] = @view_box.words().filter_map(word => word.to_int()) else {
    panic("a viewBox has four numbers")
  }

  Frame { left, top, right, bottom }
}

fn Page.shapes_of(self, tag: html.Tag, layer: Int) -> List<Shape> {
  fill = tag.get("fill") else @ink
  (color, thickness) = (tag.get("stroke") else fill, number(tag, "stroke-width"))
  if tag.name == "path" {
    return strokes(attribute(tag, "d")).map(((kind, frame)) => {
      expect (kind == :line) == (tag.get("stroke") is not none)
      Shape { kind, frame, color, thickness, layer }
    })
  }

  expect (fill == "none") == (tag.get("stroke") is not none)
  if tag.name == "rect" {
    frame = if tag.get("width") == "100%" and tag.get("height") == "100%" {
      @whole()
    } else {
      (x, y) = (number(tag, "x"), number(tag, "y"))
      Frame { left: x, top: y, right: x + number(tag, "width"), bottom: y + number(tag, "height") }
    }

    return [
      Shape {
        kind: if fill == "none" { :outline } else { :block },
        frame,
        color,
        thickness,
        layer,
      },
    ]
  }

  expect fill == "none"
  (x, y, r) = (number(tag, "cx"), number(tag, "cy"), number(tag, "r"))
  (rx, ry) = (r + number(tag, "rx"), r + number(tag, "ry"))
  frame = Frame { left: x - rx, top: y - ry, right: x + rx, bottom: y + ry }
  [
    Shape {
      kind: if tag.name == "circle" { :circle } else { :oval },
      frame,
      color,
      thickness,
      layer,
    },
  ]
}

// Reads a path that's made of straight lines, as in `M1 2h3`, and blocks, as in `M1 2h3v4h-3z`.
fn strokes(path: Str) -> List<(Kind, Frame)> {
  path.split('M').list()[1..].map(part => {
    spaced = part.replace("h", " h ").replace("v", " v ").replace("z", " z")
    words = spaced.words().list()
    numbers = words.filter_map(word => word.to_int())
    (kind, width, height) = match words[2..] {
      ["h", _] => (Kind.line, numbers[2], 0)
      ["v", _] => (Kind.line, 0, numbers[2])
      ["h", _, "v", _, "h", _, "z"] if numbers[4] == -numbers[2] => {
        (Kind.block, numbers[2], numbers[3])
      }
      else => panic("the tests can't see what M{part} draws")
    }

    (left, top) = (numbers[0], numbers[1])
    (kind, Frame { left, top, right: left + width, bottom: top + height })
  })
}

pub fn Frame.width(self) -> Int { @right - @left }
pub fn Frame.height(self) -> Int { @bottom - @top }
pub fn Frame.middle(self) -> (Int, Int) { ((@left + @right) / 2, (@top + @bottom) / 2) }

// Returns the space that a text takes, with room for accents above it and for tails below. A figure
// is taken to be seven tenths as wide as its size, as in a wide font.
pub fn Printed.frame(self) -> Frame {
  width = @width else (@text.size * @size * 7 / 10)
  left = match @anchor else "start" {
    "start" => @x
    "middle" => @x - width / 2
    "end" => @x - width
    else => panic("it's no anchor")
  }

  // A limit has nothing below its baseline, or above its figures.
  if @is_limit() {
    return Frame { left, top: @y - @size * 3 / 4, right: left + width, bottom: @y }
  }

  Frame { left, top: @y - @size, right: left + width, bottom: @y + @size * 3 / 10 }
}

pub fn Printed.is_limit(self) -> Bool { @width is none and @text.starts_with("max ") }

pub fn Frame.holds(self, inner: Frame) -> Bool {
  @left <= inner.left and inner.right <= @right and @top <= inner.top and inner.bottom <= @bottom
}

pub fn Frame.overlaps(self, other: Frame) -> Bool {
  @left < other.right and other.left < @right and @top < other.bottom and other.top < @bottom
}

// True if any of the shape's ink may be in `space`.
pub fn Shape.touches(self, space: Frame) -> Bool {
  @frame.grown(@thickness / 2).overlaps(space)
    and not (@kind == :outline and @frame.grown(-@thickness / 2).holds(space))
}

// Returns the frame made `by` larger on every side.
pub fn Frame.grown(self, by: Int) -> Frame {
  Frame { left: @left - by, top: @top - by, right: @right + by, bottom: @bottom + by }
}

pub fn Page.texts(self) -> List<Printed> { @loose_texts + @groups.flat_map(group => group.texts) }

pub fn Page.shapes(self) -> List<Shape> { @loose_shapes + @groups.flat_map(group => group.shapes) }

pub fn frames_of(shapes: [Shape], kind: Kind) -> List<Frame> {
  shapes.filter(shape => shape.kind == kind).map(shape => shape.frame)
}

// Returns the box around the group.
pub fn Group.frame(self) -> Frame {
  [frame] = frames_of(@shapes, :outline) else panic("a group has one box")
  frame
}

// Returns the middle of each oval.
pub fn Group.ovals(self) -> List<(Int, Int)> {
  frames_of(@shapes, :oval).map(frame => frame.middle())
}

pub fn joined(texts: [Printed]) -> Text { texts.map(printed => printed.text).join(" ") }

// Returns the words right of each oval, from its row down to the next oval's.
pub fn Group.names(self) -> List<Text> {
  ovals = @ovals()
  List.filled_by(ovals.size, at => {
    (x, y) = ovals[at]
    below = if ovals.get(at + 1) is some((_, next)) { next } else { @frame().bottom }
    joined(@texts.filter(printed => printed.x > x and y < printed.y < below))
  })
}
