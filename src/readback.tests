// Reads an SVG file as a person would see it: by where things are drawn.
import html

pub data Printed { x: Int, y: Int, width: Int, text: Text }
pub data Frame { left: Int, top: Int, right: Int, bottom: Int }

// One of the file's groups, which is a contest or the instructions.
pub data Group { frame: Frame, texts: List<Printed> = [], ovals: List<(Int, Int)> = [] }

pub data Page { groups: List<Group> = [], loose_texts: List<Printed> = [] }

fn number(tag: html.Tag, name: Str) -> Int {
  (tag.get(name) else "0").to_int() else panic("{name}")
}

pub fn page(svg: Str) -> Page {
  var found = Page {}, is_in_group = false
  var open: Printed? = none
  for token in html.tokens(svg) {
    match token {
      :start(tag) if tag.name == "g" => {
        is_in_group = true
        found.groups.push(Group { frame: Frame { left: 0, top: 0, right: 0, bottom: 0 } })
      }
      :start(tag) if tag.name == "text" => {
        expect tag.get("textlength") is none or tag.get("xml:space") == "preserve"
        open = Printed {
          x: number(tag, "x"),
          y: number(tag, "y"),
          width: number(tag, "textlength"),
          text: "",
        }
      }
      :start(tag) if is_in_group => found.groups[found.groups.size - 1].add_shape(tag)
      :text(text) => if edit open is some(printed) { printed.text.add(text) }
      :end("g") => is_in_group = false
      :end("text") => {
        printed = open.take() else panic("a text ends after it starts")
        if is_in_group {
          found.groups[found.groups.size - 1].texts.push(printed)
        } else {
          found.loose_texts.push(printed)
        }
      }
      else => {}
    }
  }

  found
}

fn Group.add_shape(edit self, tag: html.Tag) {
  if tag.name == "ellipse" { @ovals.push((number(tag, "cx"), number(tag, "cy"))) }
  if tag.name == "rect" and tag.get("fill") == "none" {
    (left, top) = (number(tag, "x"), number(tag, "y"))
    @frame = Frame {
      left,
      top,
      right: left + number(tag, "width"),
      bottom: top + number(tag, "height"),
    }
  }
}

pub fn joined(texts: [Printed]) -> Text { texts.map(printed => printed.text).join(" ") }

// Returns the words right of each oval, from its row down to the next oval's.
pub fn Group.names(self) -> List<Text> {
  List.filled_by(@ovals.size, at => {
    (x, y) = @ovals[at]
    below = if @ovals.get(at + 1) is some((_, next)) { next } else { @frame.bottom }
    joined(@texts.filter(printed => printed.x > x and y < printed.y < below))
  })
}
