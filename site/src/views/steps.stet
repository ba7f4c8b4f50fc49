// The deeds of a scheme, in the color of whoever's card they're on.
import ../rules/scheme { Scheme }
import ../words/phrases

pub view Steps(scheme: Scheme) {
  <span class="steps">
    <span class="step next">{phrases.step(scheme.deed, scheme.desire)}</span>
    for i, deed in scheme.later key i {
      <span class="step">{phrases.step(deed, scheme.desire)}</span>
    }
  </span>
}
