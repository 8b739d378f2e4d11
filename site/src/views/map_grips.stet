// The handles on the map: lengths along its right edge, and heights on a ruler at its left.
import ../drawing/paths { Pixel }
import ../drawing/sheet
import ../rules/globe { degree, half_turn }
import ../rules/handles { Handle }
import ../viewer
import ./grip { Grip }

const ruler_x = 12.0

fn on_ruler(parallel: Int) -> Pixel {
  Pixel { x: ruler_x, y: viewer.paper.pixel(parallel * degree, 0).y }
}

// This goes in the map's drawing, and ties each height handle to its parallel.
pub view Ruler() {
  <path class="ruler" d={paths.line([on_ruler(0), on_ruler(90)])}/>
  for parallel in 0..=90 by 30 {
    start = on_ruler(parallel)
    <path
      class="leader"
      d={paths.line([start, viewer.paper.pixel(parallel * degree, -half_turn)])}
    />
    <text transform="translate({start.text()})" x="16" y="-4">"{parallel}°"</text>
  }
}

pub view MapGrips() {
  for parallel in 0..=90 by 30 {
    <MapGrip
      handle={:on_curve(:length, parallel)}
      at={viewer.paper.pixel(parallel * degree, half_turn)}
    />
    if parallel > 0 {
      <MapGrip handle={:height(parallel)} at={on_ruler(parallel)}/>
    }
  }
}

view MapGrip(handle: Handle, at: Pixel) {
  <Grip
    handle={handle}
    label="{handle.title()}, on the map"
    left={100.0 * at.x / sheet.width}
    top={100.0 * at.y / sheet.height}
  />
}
