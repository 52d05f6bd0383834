# Stories With Word Glosses

A story editor for a community language archive. As you type, it splits each word into its
prefixes, stem and endings, using your own dictionary, and sets a short meaning under every part.

    Omi pelavami sefasu yendota.
    omi          pela -va -mi    sefa -su  yen -do  -ta
    grandmother  child-two-with  river-to  walk-away-PAST
    ‘Grandmother walked down to the river with the two children.’

That's Sovemi, which was invented for the sample and isn't any community's language. The page has
no server. Your work stays in your browser unless you save a copy, export it or print it.

It's written in Stet, whose pages are experimental, and has only been tried in Chromium.

    stet run --watch       # serves it at http://127.0.0.1:8080
    stet test              # runs the tests, some of them in Chromium
    stet test --scripts    # also prints, dictates, scrolls and times typing, with node and Chromium
    stet prove             # proves the claims
    stet release           # writes the site to site/dist

## Using it

- **Story.** Type a sentence, press Enter, and write its free translation. Choose a word to confirm
  one of its readings. For a word marked “?”, cut it between its letters and add the missing parts
  there. Pasted rows become lines, and a line's “…” menu splits a paragraph into sentences. Ctrl+Z
  in a story's field is the page's Undo, which brings back readings as well as text. “Next word to
  check” brings its word wholly into view, clear of the top bar and the panel.
- **Dictionary.** Search and change the stems, prefixes and endings, or import them from a
  spreadsheet. Its columns are part, meaning, type and note, in that order, and any after those are
  ignored. A prefix's or an ending's type is its group's name, with or without “prefix” or “ending”.
  One that has its hyphen on the wrong side is left out. So is a row whose part ends in a hyphen,
  if its type names both a kind of word and a prefix group, as `ŋa-,I,Pronoun` may. Add “prefix” to
  the type for a prefix, or drop the hyphen for a stem.
- **Part order.** Drag the groups of prefixes and of endings into order, say which kinds of word
  each goes on and whether it's required, and say what doubling a stem means.
- **Print.** Print the story, with or without its parts, or copy it as aligned plain text.
- **The language menu** starts your own language, sets its special letters, and saves or opens a
  copy. Clearing the browser's data erases everything, so save a copy often.

## How a word is built

A word is at most one prefix from each group, in order, then a stem, then perhaps its copy, and then
at most one ending from each group, in order. **Sound changes, partial doubling and compounds aren't
handled.** Enter each spelling of a part separately, and a compound or a partly doubled stem as a
stem of its own.

    ŋa-yen ~yen    -ta
    I- walk~KEEP.ON-PAST

- A group holds prefixes or endings, which is chosen when it's made and never changes. No two groups
  share a name.
- An ending group goes by the word's kind at that point, and may change it. A prefix group goes by
  the kind that results after all the endings, and never changes it.
- A word that a required group goes on must take one of its parts, even if the group is empty.
- Doubling has a meaning for each kind of word, and a kind that's left blank isn't doubled. The
  stem's own kind decides. The whole stem comes exactly twice, with or without a hyphen.
- The reading whose stem has the most letters comes first, not counting a copy. ŋ or ṉ is one
  letter. In a tie, the stem that starts earlier wins. Readings that differ only in a part's job
  (prefix, stem, copy or ending) are different readings.
- When you cut a word by hand, the first piece is the stem until you mark another. A piece that
  repeats the stem right after it can be marked as its copy, which adds no entry. A piece whose job
  changes loses its meaning, and is looked up afresh.
- “Might be” allows for known prefixes and doubling, and suggests a missing prefix if the language
  has a prefix group.
- Each setting takes effect at once, is one step for Undo, and is in a saved copy. New and earlier
  languages start with no prefix group, doubling or required group. An earlier confirmed reading's
  first part stays its stem.

## Which reading is shown

An unconfirmed word shows the reading that has been confirmed most often for its spelling, in all of
the language's stories. The screen, the printout and the plain text show the same one.

- Each confirmed word counts once, and other languages don't count. Capitals and the punctuation
  around a word make no difference, but a typed hyphen makes it another spelling.
- Of the readings that tie for the most, or if none has been confirmed, the first in the order above
  is shown.
- **Only a reading that the dictionary gives now can be shown.** One that was explained by hand and
  not added, or whose entry has since changed, stays on the words that it was confirmed for. On any
  other word it would be a guess.
- This confirms nothing. A word with several readings is still “to choose”, with a number on the
  screen and a † on paper, until someone chooses.
- The word's panel keeps the order above. Each reading there that has been confirmed says “Confirmed
  once”, “Confirmed 2 times” and so on. “Try a word” takes no notice of what's been confirmed.
- The words follow at once when a word is confirmed or unconfirmed, when a line or a story is
  deleted, and after Undo. There's no setting, and the counts aren't saved.
- Typing has to stay quick in a language with 20 stories of 500 confirmed lines. The times that are
  measured below are quick enough.

## Apostrophes and colons

New language and Language settings have two boxes, “An apostrophe is a letter” and “A colon is a
letter”. A ticked mark is a letter wherever it touches a word's letters. An unticked one is a letter
only between two letters, and is otherwise punctuation. A new language starts with just the
apostrophe ticked, the sample has neither, and a saved copy carries both boxes.

- The apostrophes are ', ‘ and ’, which match each other in the dictionary. The letter ʼ (U+02BC)
  matches them too, and is always a letter.
- **With the apostrophe ticked, speech goes in double quotes.** `‘Omi` is then another word than
  `Omi`. The panel of an unknown word that starts or ends with a ticked mark points to the settings.
- Changing a box takes effect at once in all of the language's stories, and is one step for Undo.
  It's refused if it would respell a confirmed word, and the form names the first five of those.
- A language that was saved before there were boxes gets one ticked just if an entry or a confirmed
  reading is spelled with that mark. It opens with every confirmed reading. **A word that the rule
  now spells differently may lose its reading when its line is next edited or split.** Until then
  it keeps the spelling and meaning that were confirmed, unless it's unconfirmed. Changing its
  single quotes to double ones before leaving the line keeps the reading.
- The dictionary's forms and “Try a word” take a spelling with all its marks, whatever is ticked.

## The rules that it keeps

**Every part has exactly one meaning beneath it, and the two wrap together.** A meaning is a field
of its part, and the two are drawn as one box.

- Proved: a word's parts spell that word, and each has one label beneath it. The label is the part's
  meaning, or “?” if it's unknown, and never has a space, a line break, a tab or a hyphen. In plain
  text each part shares a column with its label, and both have the “-” or “~” for its job. Rows only
  wrap between whole columns, and lose none.
- Checked whenever a meaning is typed, imported or read back: it has a letter or digit that shows,
  and none of those breaks. A saved copy that fails this is refused.
- Tested: that the columns line up. Chromium measures them at a few widths, on the screen and with
  the print styles, in stories of 6 and 40 lines. The plain text's padding is checked on generated
  sentences and meanings. A story of 38 lines is printed to PDF on four sizes of paper, and no part
  is on a different sheet from its meaning. Prefixes and copies are among the parts that are measured
  and printed. Which mark each job has, and that the stem keeps its color, are tested too.

**Unknown parts are never given a guessed meaning.** This is about each word as the page finds it.
Punctuation inside a word makes two words of it, as Limits says.

- Proved: the readings that are found are exactly those that the dictionary and the part order
  allow, with its prefixes, doubling and required groups, and each is found once. Every one has a
  single stem, with any prefixes before it and at most one whole copy right after it, and no part
  has a meaning that the dictionary only gives it in another job. They're in order of their stems'
  letters, and then of the letters before the stem. Counting letters is only tested.
- Proved: every unconfirmed word of a story gets one of those readings if there is one, and
  otherwise a single “?”. It's called “one reading” just if there's no other, and only called
  “confirmed” if it has a confirmed reading. The printout is given those same glosses.
- Proved: “Confirm the words with one reading” confirms exactly those, and leaves a word with
  several to a person. In the form for adding parts, a part whose field is empty stays unknown, and
  a typed meaning only stays with a part of the same spelling, job and place when the word is cut or
  marked again. Counting the letters to that place, and following the stem, are only tested.
- Tested: that the readings match a plain model, which builds every word of a small generated
  language. The screen, the printout and the plain text show “?” for a dozen kinds of unknown word.
  The form only fills in an entry's meaning if looking the part up finds just one, which is proved,
  but the lookup is only tested. So are a copy's meaning in that form, “Might be”, and the import,
  which leaves out a row that has no meaning or type.

**An unconfirmed word shows the reading that's usually chosen, and only a person confirms it.**

- Proved: in the stories that are counted, each confirmed word counts once, under its own spelling
  and reading. An unconfirmed word gets the dictionary's reading with the highest count, or the first
  of them in a tie. Whatever the counts are, it's still “to choose” if it has several, and a
  confirmed word is glossed as it was confirmed.
- Tested: that the stories counted are just the language's own, and that the words follow each
  change, Undo, a reload, a saved copy and another tab. So are capitals, punctuation and hyphens, the
  panel's counts, and that the screen, the printout and the plain text agree. The readings that are
  shown are also compared with a plain model.
- Measured, with 20 stories of 500 confirmed lines: a key in one of them takes about 50 ms if the
  language has 6 endings, and about 175 ms if it has 200 prefixes and endings. In a new story it
  takes about 10 ms or less. Only the open story is counted again as you type.

**A confirmed reading is never replaced when the dictionary changes.** The story keeps each
part's letters, meaning and job. A padlock shows when the dictionary has come to differ.

- Proved: with any dictionary at all, a story's confirmed words are glossed as they were confirmed.
  Confirming a word gives it the chosen reading, and changes no other. Confirming a line's words, or
  one word throughout a story, leaves those that are confirmed already.
- Checked by the compiler: only the Story screen calls the function that edits a story, and only its
  word panel can use Unconfirm. Editing a line can also take a word's reading away, as the next rule
  says. The one dictionary change that the Story screen can make is adding a word's parts, which is
  proved to confirm only that word.
- Tested: that each of twelve kinds of dictionary change, and its Undo, leaves the saved stories byte
  for byte as they were. That's what covers state/archive.stet itself, which writes the records.

**A confirmed reading stays on its own word while the line is edited.** If none of a word's letters
is erased, it's as it was, confirmed or not, whenever it stands alone again before the cursor leaves
the line. The two exceptions are under Limits: a paste of several rows, and work from before there
were boxes. What's left of a word never takes another word's reading. Going to another field leaves
the line, but looking at another tab or window doesn't, unless that tab changes the line's sentence.

- Proved, of one key or paste at a time: the confirmed words in front of the edit and after it keep
  their readings. A word that the edit touches is left unconfirmed, or takes the reading of a word
  with its spelling that the line had. No two words take the same word's reading, and identical
  words that come back together take theirs in the old order.
- Proved, of the two steps that recognize a touched word: if it has just the letters of a word that
  was run into another or cut in two, it's that word again. If it's mended from what's left of some
  words, it only gets a reading that they all had. Keeping track of those words and their letters
  from key to key is only tested, so the rule as a whole is tested and not proved.
- Proved: splitting a line gives each word the reading of the one that was in its place, or none if
  it's now spelled differently. Adding, deleting or splitting a line loses no other line.
- Tested: working out from the caret which words an edit touched, and how the edits add up. Every
  four-word line over three spellings is erased in three ways and typed again. Every stretch of
  every three-word line is replaced in five ways, and so are generated stretches one after another,
  against a model that knows each letter. A reload and a saved copy are tested too.
- Tested: that a reading that was undone never comes back on a typed word, from each place that
  three steps of Undo and Redo can reach, by keys and by buttons. Going to another tab is tested
  with real tabs. Another window is taken to be the same, and hasn't been tried.
- Tested, on generated lines with each setting of the boxes: splitting into sentences respells no
  word and loses no reading. A line of earlier work is respelled before it's edited or split. The
  proofs above start after that, and it's only tested that its other words keep their readings.

**Changing a box never replaces or removes a confirmed reading.** It writes to no story. Each
story's unconfirmed words are found again when it's opened.

- Proved: finding a story's words again, with any boxes, leaves each line with the same confirmed
  words, in the same order and with the same readings. It changes nothing that was written.
- Tested: that each stays on its own letters, which words make the form refuse, which boxes an
  earlier language gets, and that a copy opens with every reading. So are Undo, and changing a box
  while another tab writes.

**With a box ticked, a word that has the mark never gets the meaning of the word without it,**
unless that was confirmed before there were boxes.

- Tested: the words that are found match a plain model of the rule, on generated lines and on every
  line of five characters from a letter, ’, a colon, a hyphen and a space. It's then proved, as
  above, that a word's parts spell all of it.

**Deleting, renaming and changing groups.**

- Proved: the commands to delete a story or a language only act after a yes. Undo takes away a new
  one without asking, and Redo brings it back.
- Proved: a language's new name is refused if another language has it, and is otherwise taken.
  Listing the other names is only tested.
- Tested: a form only changes the language that it was opened for. Each one closes, and saves
  nothing, when another tab deletes that language.
- Proved: saving a group's form leaves each group on its side of the stem, with its parts. Dragging
  is only tested.

The proofs are about the functions in site/src/rules, and about which calls the page may make. They
cover calls that return, and those about the page rest on Stet's experimental model of it. Finding
the words in a sentence, editing the dictionary, saving, upgrading old data, and all that the page
draws are only tested.

## Choices where the brief is silent

- A word that only partly matches is unknown as a whole, since a stem that it seems to start with
  may be a coincidence. The page suggests where to cut it, and a person decides. That doesn't cover
  a word that punctuation has cut in two.
- A hyphen inside a stem isn't counted among its letters.
- A person may confirm a reading that breaks the part order. The form warns of that before it adds
  such parts to the dictionary.
- When a word is cut again, the stem is the piece that has its first letter. A piece that's marked
  as the copy gets its meaning once the stem's kind is known, and follows that kind unless it has
  been given another meaning.
- “Might be” takes no group as required, since the missing part may be the one that's needed.
- A meaning may still have a “~” in it, though plain text also puts that before a copy's meaning.
- A confirmed word that's respelled or deleted gets its reading back if it's typed again before the
  cursor leaves the line, but not by respelling another word that was there. One that's moved to
  another line has to be confirmed again. After Undo or Redo, a word that was erased earlier gives
  its reading to nothing that's typed.
- A word that's being typed again doesn't keep a reading that it only had on the way, as `hanota`
  has that of an erased `hano` for one key.
- If identical words that were read differently are deleted, they stay unconfirmed until as many
  have been typed again, since one alone might be any of them. They then get their readings in their
  old order. One that's only respelled where it stands gets its own back as soon as it's mended.
- The first version let in meanings that looked unknown or blank, or held a line break. What it
  saved still opens. A break becomes a dot, and a meaning with no letter or digit becomes unknown in
  a story, while its entry is left out of the dictionary. That version can't read what this saves.
- Capitals make no difference. A full stop between letters is part of the word, and a part may end
  in “.” or “:”. A typed hyphen marks the end of a part, unless the dictionary has it inside one. A
  character that can't be seen, such as a soft hyphen, is passed over.
- A line that's split leaves its translation on the first piece. Rows that are pasted in front of a
  sentence push it down, with its translation.
- Opening a copy adds a separate language, and never merges.
- A new or opened language whose name is taken gets a number. A rename to another language's name is
  refused, even with other capitals. Two that already share a name may keep it.

## Limits

REVIEWS.md has the steps for each of these.

- **Pasting several rows against a word can cost it its reading.** If rows go in front of a sentence
  with no space or line break after the last, its first word is run into theirs, and has to be
  confirmed again once they're parted. So does its last word, if they go right after it. There's no
  notice, but undoing the paste brings the reading back.
- **Work from before there were boxes can lose a reading to an edit anywhere in its line,** with no
  notice, if the boxes now spell that word differently. See “Apostrophes and colons”.
- **Brackets, ~, ´ and ꞉ (U+A789) are punctuation that ends a word,** whichever boxes are ticked.
  Each piece is glossed as a word of its own, so `ko[va]su` and `ko´` show “stone” under `ko`, and
  `yen~yenta` is two words.
- **The import can take swapped columns,** and shows no entry before it adds them. It doesn't notice
  them under headings such as `English,Word,Type` or `meaning,part,kind`, or when a title or an
  empty row is above the headings. Undo takes the entries out again.
- **A sample that an earlier version renamed by mistake keeps that name,** and is still called
  invented. “Delete this language” removes it, and a fresh sample comes if it was the only one.
- **Any change in another tab clears Undo,** even one to another language.
- **If another tab deletes the open story,** the cursor can stay in a line of the story that takes
  its place, and the next keys go there with no notice.
- **If two tabs save one story or dictionary within a few milliseconds,** the later save wins, and
  the other change is lost with no notice.
- **On a phone or an upright tablet, a word's readings move up** by 36 pixels when one is confirmed.
  Their order stays.
- **Typing slows as the grammar grows,** to about 175 ms a key in a story of 500 lines with 200
  prefixes and endings.

## The code

In site/src, rules/ has the types, the plain functions and their claims, state/ has what's saved and
selected, and views/ draws it. The page's tests are beside app.stet, which has the claims about what
the page may call. test/sheets.mjs checks the printed sheets, test/dictation.mjs the rows that an
add-on or an input method puts in, test/next_word.mjs that the word being checked comes into view,
test/other_tabs.mjs going to another tab and back, and test/typing_speed.mjs the time that a key
takes. saved/ records the layout of saved data, so that a later version can still read it, and
rules/upgrades.stet reads the earlier ones. rules/readings.stet finds a word's readings, and
rules/tallies.stet counts how often each has been confirmed. rules/edits.stet works out which
letters a key changed, and rules/trails.stet keeps each reading on its word. rules/tokens.stet finds
a line's words, and rules/respelling.stet finds those again when the boxes have changed. The
versions before prefixes can't read a group or a word that this one has saved. They report such a
language or story as unreadable, and erase nothing.

The page uses Stet's look, data_table, sortable, undo, uploads, icons, dialog, toasts, tabs, menus,
tooltips, shortcuts and list_keys. It leaves out three parts that might have fitted:

- panes, since the story has to scroll with the page, and the word panel becomes a sheet on a phone.
- combobox and its MultiSelect, since each choice is among a handful that are better all in view.
- dialog's Sheet for the word panel, since that's modal and the story has to stay within reach.
