// What the tests of layouts share.
import ./grid { Column, Height, Rect, Width }

pub fn rect(x: Column, y: Size, w: Width, h: Height) -> Rect { Rect { x, y, w, h } }
