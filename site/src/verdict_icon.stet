// A verdict has the same sign wherever it's shown. An arrow points the way that the amount should
// go.
import icons { Icon }
import ../../share/range { Verdict }

pub view VerdictIcon(verdict: Verdict) {
  match verdict {
    :too_little => <Icon name={icons.arrow_right}/>
    :right => <Icon name={icons.heart}/>
    :too_much => <Icon name={icons.arrow_left}/>
  }
}
