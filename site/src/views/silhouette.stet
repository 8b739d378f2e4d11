// A projection's outline, as small as an icon.
import ../drawing/sheet { Sheet }
import ../rules/projection { Projection }

pub view Silhouette(map: Projection) {
  <svg viewBox="0 0 {sheet.width} {sheet.height}" aria-hidden="true">
    <path d={Sheet { map, scale: sheet.fitting_scale(map) }.outline()}/>
  </svg>
}
