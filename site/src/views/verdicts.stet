// How a verdict looks. Each has its own icon and word, so that color is never the only sign.
import icons { Icon }
import ../report/findings { Observation, verdict_label }
import ../report/quotations { pieces_of }
import ../rules/evidence { Verdict }

pub view VerdictIcon(verdict: Verdict) {
  match verdict {
    :agrees => <Icon name={icons.equal}/>
    :close => <Icon name={icons.equal_approximately}/>
    :conflicts => <Icon name={icons.equal_not}/>
    :unknown => <Icon name={icons.circle_dashed}/>
  }
}

pub view VerdictMark(verdict: Verdict) {
  <span class="verdict is-{verdict.name}">
    <VerdictIcon verdict={verdict}/>{verdict_label(verdict)}
  </span>
}

pub view Observations(observations: [Observation]) {
  if observations.is_empty() { return }
  <ul class="observations">
    for observation in observations {
      <li>
        <span class="topic">{observation.label}</span>
        <VerdictMark verdict={observation.verdict}/>
        <span class="note"><Quoting sentence={observation.note}/></span>
      </li>
    }
  </ul>
}

// A browser's translation would respell a name, so it's told to leave what's quoted alone.
pub view Quoting(sentence: Str) {
  for index, piece in pieces_of(sentence) key index {
    if piece.is_quoted {
      <span class="quoted" translate="no">{piece.text}</span>
    } else {
      {piece.text}
    }
  }
}
