// The list of challenges, with a tick on each that the design meets.
import icons { Icon }
import ../editor
import ../rules/challenges { Challenge }

pub view Challenges() {
  <ul class="challenges">
    for challenge in Challenge.all {
      is_met = challenge.is_met(editor.current.map, editor.score)
      <li class.met={is_met}>
        <Icon name={if is_met { icons.circle_check } else { icons.circle_dashed }}/>
        <div>
          <strong>{challenge.title}</strong>
          if is_met { <span class="sr-only">" (met)"</span> }
          <p>{challenge.goal}</p>
        </div>
      </li>
    }
  </ul>
}
