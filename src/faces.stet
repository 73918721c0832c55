// The faces of a beam, and the places on them.
import ./numbers { Exact, Number }

// One flat piece of steel. The web is one plate with two faces.
pub type Plate = web | top_flange | bottom_flange

pub table Face  | letter: Str | plate: Plate   | title: Str {
  web_front     | "v"         | :web           | "web"
  top_flange    | "o"         | :top_flange    | "top flange"
  bottom_flange | "u"         | :bottom_flange | "bottom flange"
  web_back      | "h"         | :web           | "back of the web"
}

// An edge of a face as it's drawn, with y rising from its bottom to its top.
pub table Edge | letter: Str | title: Str {
  top          | "o"         | "top edge"
  center       | "s"         | "center line"
  bottom       | "u"         | "bottom edge"
}

// x is 0 at the beam's start.
pub type End = start | end

// The edge that the shop measures each plate from.
pub data ShopRule { web: Edge, top_flange: Edge, bottom_flange: Edge }

pub fn ShopRule.edge(self, face: Face) -> Edge {
  match face.plate {
    :web => @web
    :top_flange => @top_flange
    :bottom_flange => @bottom_flange
  }
}

// A line with no mark of its own inherits the last one in its block, unless the face has changed.
pub type Mark = written(Edge) | inherited | missing

// x runs along the beam, and y up from the face's bottom edge, whichever edge is marked.
pub data Position { line: Int, face: Face, x: Number, y: Number, mark: Mark }

// Files are written to two decimals, so this allows for one step of rounding.
const place_tolerance: Exact = 0.01

pub fn Position.is_same_place(self, other: Position) -> Bool {
  (@x - other.x).abs() <= place_tolerance and (@y - other.y).abs() <= place_tolerance
}
