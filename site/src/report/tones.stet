// How good or bad a finding is, and how that's drawn.
import icons { Icon }

// A cut repeat or a doubtful threading or mark is worth a second look, and a failed check stops the
// ticket.
pub table Tone | label: Str {
  good         | "Fine"
  cut          | "Warning"
  doubtful     | "Warning"
  bad          | "Problem"
}

pub view Finding(tone: Tone, subject: Str, text: Str) {
  <li class="finding tone-{tone.name}">
    <ToneIcon tone={tone}/>
    <strong>{subject}</strong>
    <span class="said">{text}</span>
  </li>
}

pub view ToneIcon(tone: Tone) {
  <span class="tone-icon tone-{tone.name}" role="img" aria-label={tone.label}>
    match tone {
      :good => <Icon name={icons.circle_check}/>
      :cut => <Icon name={icons.scissors}/>
      :doubtful => <Icon name={icons.triangle_alert}/>
      :bad => <Icon name={icons.circle_x}/>
    }
  </span>
}
