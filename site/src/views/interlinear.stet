// A word's parts, each with its meaning beneath it.
import ../rules/parts { Part }

// A part and its meaning are one box, so a line can only wrap between two such boxes.
pub view Parts(parts: [Part], has_stem: Bool = true) {
  <span class="parts">
    for at, part in parts key at {
      is_ending = at > 0 or not has_stem
      hyphen = if is_ending { "-" } else { "" }
      <span class="part" class.ending={is_ending} class.gap={part.meaning is none}>
        <span class="form" translate="no">"{hyphen}{part.form}"</span>
        <span class="meaning">{part.label()}</span>
      </span>
    }
  </span>
}

// The same for a screen reader, as in "hano-ta: cook-PAST".
pub fn spoken(parts: [Part]) -> Text {
  forms = parts.map(part => Text(part.form)).join("-")
  "{forms}: {parts.map(part => Text(part.label())).join("-")}"
}
