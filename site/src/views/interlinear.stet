// A word's parts, each with its meaning beneath it.
import ../rules/parts { Part }

// A part and its meaning are one box, so a line can only wrap between two such boxes.
pub view Parts(parts: [Part]) {
  <span class="parts">
    for at, part in parts key at {
      <span class="part" class.added={part.job != :stem} class.gap={part.meaning is none}>
        <span class="form" translate="no">{part.job.with_sign(part.form)}</span>
        <span class="meaning">{part.label()}</span>
      </span>
    }
  </span>
}

// The same for a screen reader, as in "hano-ta: cook-PAST".
pub fn spoken(parts: [Part]) -> Text {
  forms = parts.map(part => part.job.with_sign(part.form)).join("")
  "{forms}: {parts.map(part => part.job.with_sign(part.label())).join("")}"
}
