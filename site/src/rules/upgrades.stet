// Reads what earlier versions saved.
import json { Json }
import ./dictionary { Affix, Dictionary, Group, Kind, Sense }
import ./lines { Line }
import ./parts { Form, Meaning, Part, Reading, read_meaning, spells }
import ./words { Word }

pub data GroupBeforePrefixes is Json {
  name: Text,
  goes_on: List<Kind>,
  makes: Kind? = none,
  endings: List<Affix> = [],
}

pub fn GroupBeforePrefixes.upgraded(self) -> Group {
  Group { name: @name, side: :ending, goes_on: @goes_on, makes: @makes, affixes: @endings }
}

data PartBeforeJobs is Json { form: Form, meaning: Meaning? }

pub type WordBeforeJobs { typed: Text, spelling: Form, confirmed: List<PartBeforeJobs>? = none }
  claim if @confirmed is some(reading) { spells(with_jobs(reading), @spelling) }

pub WordBeforeJobs is Json

// Before there were prefixes, a reading was a stem and then its endings.
fn with_jobs(parts: [PartBeforeJobs]) -> Reading {
  List.filled_by(parts.size, at => Part {
    form: parts[at].form,
    meaning: parts[at].meaning,
    job: if at == 0 { :stem } else { :ending },
  })
}

pub fn WordBeforeJobs.upgraded(self) -> Word {
  var word = Word(@spelling)
  word.typed = @typed
  if @confirmed is some(reading) { word.confirm(with_jobs(reading)) }
  word
}

// The first version's meanings could be "?", be blank, or hold a line break.
type MeaningV1 = Text where not it.is_empty() and not it.has(' ') and not it.has('-')

data PartV1 is Json { form: Form, meaning: MeaningV1? }
data WordV1 is Json { typed: Text, spelling: Form, confirmed: List<PartV1>? = none }

pub data LineV1 is Json {
  key id: Int,
  text: Text = "",
  words: List<WordV1> = [],
  translation: Text = "",
}

data SenseV1 is Json { meaning: MeaningV1, kind: Kind, note: Text = "" }
data EndingV1 is Json { form: Form, meaning: MeaningV1, note: Text = "" }

data GroupV1 is Json {
  name: Text,
  goes_on: List<Kind>,
  makes: Kind? = none,
  endings: List<EndingV1> = [],
}

pub data DictionaryV1 is Json {
  stems: Map<Text, List<SenseV1>> = Map(),
  groups: List<GroupV1> = [],
}

// A meaning that's no longer allowed is read as if it had been typed. It's none if it said nothing.
fn upgraded_meaning(meaning: Str) -> Meaning? {
  claim if Meaning.of(meaning) is not none { result == meaning }

  Meaning.of(meaning) else read_meaning(meaning)
}

pub fn LineV1.upgraded(self) -> Line {
  Line {
    id: @id,
    text: @text,
    words: @words.map(word => word.upgraded()),
    translation: @translation,
  }
}

// A part whose meaning said nothing becomes unknown, which is how it looked.
fn WordV1.upgraded(self) -> Word {
  var word = Word(@spelling)
  word.typed = @typed
  if @confirmed is some(reading) {
    word.confirm(with_jobs(reading.map(part => PartBeforeJobs {
      form: part.form,
      meaning: upgraded_meaning(part.meaning else ""),
    })))
  }

  word
}

// An entry whose meaning said nothing is left out, as it would be from an import.
pub fn DictionaryV1.upgraded(self) -> Dictionary {
  var stems = Map<Text, List<Sense>>()
  for form, senses in @stems {
    kept = senses.filter_map(it => Sense {
      meaning: try upgraded_meaning(it.meaning),
      kind: it.kind,
      note: it.note,
    })

    if not kept.is_empty() { stems[form] = kept }
  }

  Dictionary { stems, groups: @groups.map(group => group.upgraded()) }
}

fn GroupV1.upgraded(self) -> Group {
  endings = @endings.filter_map(it => Affix {
    form: it.form,
    meaning: try upgraded_meaning(it.meaning),
    note: it.note,
  })

  Group { name: @name, goes_on: @goes_on, makes: @makes, affixes: endings }
}
