// The ellipses and the shading on the map, and the key to the shading.
import ../drawing/overlays { AreaClass }
import ../viewer

pub view Ellipses() {
  for index, place in overlays.ellipse_places(viewer.paper) key index {
    <circle class="ellipse" r="1" transform={overlays.ellipse(viewer.paper, place)}/>
  }
}

pub view Shading() {
  match viewer.shading {
    :plain => {}
    :area => for class in AreaClass.all {
      <path class="shade area-{class.name}" d={overlays.area_shade(viewer.paper, class)}/>
    }
    :angle => for level in overlays.angle_levels {
      <path class="shade angle" d={overlays.angle_shade(viewer.paper, level)}/>
    }
  }
}

pub view Key() {
  <p class="key">
    match viewer.shading {
      :plain => if viewer.shows_ellipses {
        <span><i class="round"></i>"Each ellipse is the same small circle on the globe."</span>
      }
      :area => for class in AreaClass.all {
        <span><i class="area-{class.name}"></i>{class.label}</span>
      }
      :angle => {
        <span>"Angles are bent by"</span>
        <span><i></i>"under {overlays.angle_levels[0]}°"</span>
        for index, level in overlays.angle_levels key index {
          <span><i class="angle-{index + 1}"></i>"over {level}°"</span>
        }
      }
    }
  </p>
}
