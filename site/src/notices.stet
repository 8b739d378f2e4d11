// What the page says about a change to the design.
import widgets/toasts
import ./rules/challenges
import ./rules/design { Design }
import ./rules/projection { Projection }

// The list of challenges is usually out of sight while the map is being bent.
pub fn announce_challenges(before: Projection, after: Projection) {
  met_before = challenges.met_by(before)
  for challenge in challenges.met_by(after) {
    if not met_before.has(challenge) {
      toasts.show("Challenge met: {challenge.title}", kind: :success)
    }
  }
}

// Says why a blend changed nothing. The lock is the reason just when the same blend would do
// something without it.
pub fn explain_unblended(own: Design, other: Projection) {
  if own.with_lock(false).blended(other).map == own.map {
    toasts.show("The two maps are too close to blend any further.")
  } else {
    toasts.show("The equal-area lock keeps the map as it is. Unlock it to blend the spacing too.")
  }
}
