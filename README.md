# Stories With Word Glosses

This is a story editor for a community language archive. As you type, it splits each word into its
parts, using your own dictionary, and sets a short meaning under every part. You check the result,
add a free translation, and print the story with its columns aligned.

    Omi pelavami sefasu yendota.
    omi          pela -va -mi    sefa -su  yen -do  -ta
    grandmother  child-two-with  river-to  walk-away-PAST
    ‘Grandmother walked down to the river with the two children.’

That's Sovemi, which was invented for the sample and isn't any community's language.

The page has no server. Your work stays in your browser unless you save a copy, export it or print
it. **Clearing the browser's data erases everything, so save a copy often.**

## Gloss your first story

You need Stet, and node 22.15 or later. Run this in the project's folder, and open
http://127.0.0.1:8080. Stet's pages are experimental, and this one has only been tried in Chromium.

    stet run --watch

1. Click “The dog and the fish” in the top bar, choose “New story”, and give it the title
   `The thief`.
2. Type `Dovune hanota luve zirali.` in line 1. The parts and their meanings appear beneath it.
3. Press Enter, and type the translation, `The dog is snatching a fish by the fire.`
4. `hanota` has a 2 on it, since it could be cook-PAST or fire-at. Click the word, and then click
   fire-at in the panel that opens.
5. `zirali` has a “?”, since the dictionary lacks its stem. Click the word, and then the cut
   `zira-li` beside “Might be”. Give `zira` the meaning `snatch`, choose “verb” as its kind of word,
   and press “Add and confirm”.
6. Go to Print, and press “Print this story”. Or press “Copy as text”, which gives you this:

```
The thief
In Sovemi, an invented language. This is a sample, not a community's story.

1   Dovune hanota luve zirali.
    dovu-ne    hano-ta  luve  zira  -li
    dog -DOER  fire-at  fish  snatch-NOW
    ‘The dog is snatching a fish by the fire.’

DOER = the one who does something to another
NOW = it is happening
```

For real work, press “Start your own language”. Enter or import its parts on the Dictionary screen,
and say how they fit together on the Part order screen. The menu with the language's name in the top
bar has its settings, and saves or opens a copy.

## The terms used here

- A **part** is a piece of a word. Its **job** is to be a prefix, the stem, a copy of the stem or an
  ending. A stem that's followed by its copy is **doubled**, as in `ŋa-yen~yen-ta`.
- A stem has a **kind**, such as noun or verb. Prefixes and endings belong to **groups**, such as
  Case or Time, and the **part order** says which group comes when.
- A **reading** is one way to split a word, with a meaning and a job for each part.
- A word is **confirmed** once a person has chosen its reading. Until then it has “one reading”, or
  is “to choose” if it has several, or is “unknown” if it has none.
- The **boxes** are two settings of a language, “An apostrophe is a letter” and “A colon is a
  letter”. Those two characters are the **marks**.

## What is proved, and what is only tested

Stet proves a claim for every input, where a test only tries some. These proofs are about the
functions in site/src/rules, and about which calls the page may make. They cover calls that return,
and those about the page rest on Stet's experimental model of it. **Finding the words in a sentence,
editing the dictionary, saving, opening earlier work and all that the page draws are only tested.**

**Every part has exactly one meaning beneath it, and the two wrap together.**

- It's proved that a word's parts spell that word, and that each has one label. The label is the
  part's meaning or “?”, and never has a space, a line break, a tab or a hyphen. In plain text each
  part shares a column with its label, both have the “-” or “~” for its job, and rows only wrap
  between whole columns and lose none.
- It's only tested that the columns line up on the screen, on paper and in plain text, and that no
  part is printed on a different sheet from its meaning.

**Unknown parts are never given a guessed meaning.**

- It's proved that the readings found for a word are exactly those that the dictionary and the part
  order allow, each once, and in order of their stems' lengths and places. No part has a meaning
  that the dictionary only gives it in another job.
- It's proved that an unconfirmed word gets one of those readings if there is one, and otherwise a
  single “?”. It's never called “confirmed”, and only called “one reading” if there's no other. The
  printout is given the same readings as the screen.
- In the form for adding parts, it's proved that a part whose field is empty stays unknown. A
  meaning is only filled in if looking the part up finds just one. When the word is cut again, a
  meaning only stays on a part with the same spelling, job and place.
- Counting letters, looking a part up, following the stem through a cut, a copy's meaning in that
  form, “Might be” and the import are only tested.

**An unconfirmed word shows the reading that's usually chosen, and only a person confirms it.**

- It's proved that each confirmed word is counted once, under its own spelling and reading, and that
  an unconfirmed word shows the dictionary's reading with the highest count, or the first in a tie.
  Whatever the counts are, a word with several readings is still “to choose”.
- It's proved that confirming a word changes no other. “Confirm the words with one reading” confirms
  exactly those, and neither that nor using a reading throughout a story changes a confirmed word.
- It's only tested that just the language's own stories are counted, and that the words follow each
  change.

**A confirmed reading is never replaced when the dictionary or a box changes.**

- It's proved that a confirmed word is shown as it was confirmed, with any dictionary at all.
  Finding a story's words again with other boxes leaves each line with the same confirmed words and
  readings, in the same order, and changes nothing that was written.
- The compiler checks that only the Story screen edits a story, and that only its word panel uses
  Unconfirm. That screen's one change to the dictionary is adding a word's parts, which is proved to
  confirm only that word.
- It's only tested that twelve kinds of dictionary change, and their Undo, leave the saved stories
  byte for byte as they were. So is what the boxes do to a word's spelling, that each reading stays
  on its own letters when they change, and which changes to them are refused.

**A confirmed reading stays on its own word while the line is edited.** Limits has two exceptions.

- It's proved, of one key or paste at a time, that the confirmed words in front of the edit and
  after it keep their readings. A word that the edit touches is left unconfirmed, or takes the
  reading of a word with its spelling that the line had. No two words take the same word's reading,
  and identical words that come back together take theirs in the old order.
- It's proved that a word with just the letters of one that was run into another, or cut in two, is
  that word again. One that's made from what's left of some words only gets a reading they all had.
- It's proved that splitting a line gives each word the reading of the one that was in its place, or
  none if it's spelled differently. Adding, deleting or splitting a line loses no other line.
- Working out which words an edit touched, and following their letters from key to key, are only
  tested, against a model that knows each letter. **So this rule as a whole is tested, and not
  proved.** Undo and going to another tab are only tested too, as is that splitting into sentences
  respells no word. Going to another window hasn't been tried.

**Deleting a story or a language needs a yes, and a rename can't take another language's name.**

- It's proved that the commands to delete a story or a language only act after a yes, and that a
  new name is refused just if it's among the other languages' names. Saving a group's form leaves
  each group on its side of the stem, with its parts.
- Listing those names, dragging a group, and what happens when another tab deletes something are
  only tested.

## The rules

### How a word is built

A word is at most one prefix from each group, in order, then a stem, then perhaps its copy, and then
at most one ending from each group, in order.

- A group holds either prefixes or endings, which is chosen when it's made. No two groups share a
  name.
- An ending group goes by the word's kind at that point, and may change it. A prefix group goes by
  the kind that results after all the endings, and never changes it.
- A word that a required group goes on must take one of its parts, even if the group is empty.
- Doubling has a meaning for each kind of stem, and a kind that's left blank isn't doubled. The
  whole stem comes exactly twice, with or without a hyphen.
- A new language has no prefix group, doubling or required group.
- The reading whose stem has the most letters is listed first, and in a tie the stem that starts
  earlier. ŋ or ṉ is one letter, and a hyphen or a copy isn't counted. Readings that differ only in
  a part's job are different readings.
- A meaning needs a letter or digit that shows, and can't hold a space, a line break, a tab or a
  hyphen, though it can hold a “~”. That's checked whenever one is typed, imported or read back, and
  a saved copy that fails is refused.

### Spelling

- Capitals make no difference, and a character that can't be seen, such as a soft hyphen, is passed
  over. A full stop between letters is part of the word, and a part may end in “.” or “:”.
- A typed hyphen ends a part, unless the dictionary has it inside one.
- A mark whose box is ticked is a letter wherever it touches a word's letters, so a word with it
  never gets the meaning of the word without it. An unticked mark is a letter only between two
  letters. A new language has just the apostrophe ticked, and the sample has neither.
- The apostrophes are ', ‘ and ’, which match each other in the dictionary. The letter ʼ (U+02BC)
  matches them too, and is always a letter.
- **With the apostrophe ticked, speech goes in double quotes,** since `‘Omi` is then another word
  than `Omi`. The panel of an unknown word with a ticked mark at either end points to the settings.
- Changing a box reaches all of the language's stories. It's refused if it would respell a confirmed
  word, and the form names the first five of those.
- The dictionary's forms, and “Try a word” on Part order, take a spelling with all its marks,
  whatever is ticked.

### Which reading is shown

A confirmed word shows its own reading, with a padlock if the dictionary has come to differ. Any
other word shows the reading that's been confirmed most often for its spelling in the language's
stories, or the first that's listed in a tie. If it's “to choose”, it has a number on the screen and
a † on paper.

- Capitals and the punctuation around a word make no difference to the count, but a typed hyphen
  makes it another spelling.
- Only a reading that the dictionary gives now can be shown in this way. One that was explained by
  hand and not added, or whose entry has changed, stays on the words that it was confirmed for.
- The words follow at once when the counts change. There's no setting, and the counts aren't saved.
- The word's panel says how often each reading has been confirmed, but keeps them in their order.
  “Try a word” takes no notice of the counts.
- “Next word to check” brings its word wholly into view, clear of the top bar and the panel.

### Adding parts

- A word that only partly matches is unknown as a whole, since the match may be a coincidence.
  “Might be” suggests where to cut it. That allows for known prefixes and doubling, takes no group
  as required, and suggests a missing prefix if the language has a prefix group.
- When you cut a word, the first piece is the stem until you choose another. After a further cut,
  the stem is the piece that has its first letter. A piece whose job changes is looked up afresh.
- A piece that repeats the stem right after it can be made its copy, which adds no entry. It gets
  its meaning from the stem's kind, unless you give it another.
- You may confirm a reading that breaks the part order. The form warns of that before it adds such
  parts to the dictionary.
- Import takes the columns part, meaning, type and note, in that order, and ignores any others. A
  stem's type is its kind. A prefix's or an ending's is its group's name, with or without “prefix”
  or “ending”.
- Import leaves out a row that has no meaning or type, or has its hyphen on the wrong side. It also
  leaves out one such as `ŋa-,I,Pronoun` if its type names both a kind and a prefix group. Add
  “prefix” to the type for a prefix, or drop the hyphen for a stem.

### Editing a line

The page follows a line's words until the cursor goes to another field. Looking at another tab or
window doesn't stop that, unless that tab changes the line's sentence. For as long as it lasts:

- A word that loses none of its letters is as it was, confirmed or not, whenever it stands alone
  again. What's left of a word never takes another word's reading.
- A confirmed word that's respelled or deleted gets its reading back if it's typed again, but not by
  respelling another word that was there. One that's moved to another line has to be confirmed
  again.
- A word doesn't keep a reading that it only had on its way to being typed, as `hanota` has that of
  an erased `hano` for one key.
- If identical words that were read differently are deleted, they stay unconfirmed until as many
  have been typed again, and then get their readings in the old order. One that's only respelled
  where it stands gets its own back as soon as it's mended.
- After Undo or Redo, a word that was erased earlier gives its reading to nothing that's typed.

Pasted rows become lines, and a line's “…” menu splits it into sentences. The translation stays on
the first piece, except that rows pasted in front of a sentence push it down with its translation.

### Languages, copies and Undo

- A setting takes effect at once, is one step for Undo, and is in a saved copy.
- Ctrl+Z in a story's field is the page's Undo, which brings back readings as well as text. Undo
  takes away a new story or language without asking, and Redo brings it back.
- Opening a copy adds a separate language, and never merges.
- A new or opened language whose name is taken gets a number. A rename to another language's name is
  refused, even with other capitals.
- A form only changes the language that it was opened for. It closes, and saves nothing, if another
  tab deletes that language.

### Work saved by earlier versions

All earlier work still opens, from the browser or from a copy.

- **The first version** let in meanings that looked unknown or blank, or held a line break. A break
  becomes a dot. A meaning with no letter or digit becomes unknown in a story, and its entry is left
  out of the dictionary.
- **A language from before the boxes** gets one ticked just if an entry or a confirmed reading is
  spelled with that mark. A confirmed word that the boxes spell differently keeps its old spelling
  and meaning until it's unconfirmed, or until its line is edited or split. **It may then lose its
  reading, with no notice.** For example, with the apostrophe ticked, a full stop at the end of
  `‘Hanota’ kota` turns a confirmed `‘Hanota’` into “?”. Changing its single quotes to double ones
  before you leave the line keeps the reading. That the line's other words keep theirs is only
  tested.
- **A language from before prefixes** has no prefix group, doubling or required group, and the first
  part of each confirmed reading is its stem. Those versions can't read what this one saves. They
  report it as unreadable, and erase nothing.
- **Two languages that already share a name** may keep it.
- **A sample that was renamed by mistake** keeps that name, and is still called invented. “Delete
  this language” removes it with its stories, and a fresh sample comes if it was the only language.

## Limits

- **Sound changes, partial doubling and compounds aren't handled.** Enter each spelling of a part
  separately, and a compound or a partly doubled stem as a stem of its own.
- **Brackets, ~, ´ and ꞉ (U+A789) end a word,** whichever boxes are ticked. Each piece is glossed as
  a word of its own, so `ko[va]su` and `ko´` show “stone” under `ko`, and `yen~yenta` is two words.
- **Pasting several rows against a word can cost it its reading,** with no notice. If you paste two
  rows in front of `Hanota kota.` with no space or line break after them, `Hanota` is run into their
  last word, and has to be confirmed again once they're parted. The same goes for a sentence's last
  word, if rows go right after it. Undoing the paste brings the reading back.
- **Editing work from before the boxes can cost a word its reading,** as the section above says.
- **Import can take swapped columns,** and shows no entry before it adds them. Under headings such
  as `English,Word,Type` or `meaning,part,kind`, the row `grandmother,omi,noun` adds a stem
  `grandmother` that means “omi”. It does so too if a title or an empty row is above the headings.
  Undo takes the entries out again.
- **Any change in another tab clears Undo,** even one to another language.
- **If another tab deletes the open story,** the cursor can stay in a line of the story that takes
  its place, and the next keys go there with no notice.
- **If two tabs save one story or dictionary within a few milliseconds,** the later save wins, and
  the other change is lost with no notice.
- **On a phone or an upright tablet, the readings in a word's panel move up** by 36 pixels when one
  is confirmed.
- **Typing slows as the grammar grows.** It has to stay quick in a language with 20 stories of 500
  confirmed lines. There a key takes about 50 ms with 6 endings, and about 175 ms with 200 prefixes
  and endings, which is taken to be quick enough. In a new story it takes about 10 ms or less.

## The code

    stet test              # runs the tests, some of them in Chromium
    stet test --scripts    # also runs test/, which prints, dictates, scrolls and times typing
    stet prove             # proves the claims
    stet release           # writes the site to site/dist

In site/src, rules/ has the types, the plain functions and their claims, state/ has what's saved and
selected, and views/ draws it. app.stet has the claims about what the page may call. The page's
tests are beside it, with their shared steps in helpers.tests. A spec function or a test's plain
model is kept apart from the code that it checks, even where it looks like a copy.

| To change | Start with |
|-|-|
| how a line's words are found | rules/tokens.stet, and rules/respelling.stet for a change of boxes |
| which readings a word has, and which it shows | rules/readings.stet and rules/tallies.stet |
| what a key or a paste does | rules/editing.stet, then rules/edits.stet and rules/trails.stet |
| what's saved | state/archive.stet, and rules/upgrades.stet for earlier layouts |
| what's open, its changes, or Undo | state/opened.stet, state/changes.stet and state/history.stet |

saved/ records the layout of saved data. Run `stet accept` after changing a saved type.

The page uses Stet's look, data_table, sortable, undo, uploads, icons, dialog, toasts, tabs, menus,
tooltips, shortcuts and list_keys. It leaves out three parts that might have fitted:

- It doesn't use panes, since the story has to scroll with the page, and the word panel becomes a
  sheet on a phone.
- It doesn't use combobox or MultiSelect, since each choice is among a handful that are better all
  in view.
- The word panel isn't dialog's Sheet, since that's modal and the story has to stay within reach.
