// Lays colors on each other. They're premultiplied by their alpha.
import shading { Rgba }

pub fn over(top: Rgba, bottom: Rgba) -> Rgba { top + bottom * (1 - top.a) }
