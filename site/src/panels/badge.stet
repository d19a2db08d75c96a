// A verdict on the fit, in its own color.
import ../rules/fit { Verdict }

pub view Badge(verdict: Verdict) {
  <span class="verdict verdict-{verdict.name}">{verdict.label}</span>
}
