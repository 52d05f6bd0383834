# Stories With Word Glosses

A story editor for a community language archive. As you type, it splits each word into its stem
and endings, using your own dictionary, and sets a short meaning under every part.

    Omi pelavami sefasu yendota.
    omi          pela -va -mi    sefa -su  yen -do  -ta
    grandmother  child-two-with  river-to  walk-away-PAST
    ‘Grandmother walked down to the river with the two children.’

That's Sovemi, which was invented for the sample and isn't any community's language. The page has
no server. Your work stays in your browser unless you save a copy, export it or print it.

It's written in Stet, whose pages are experimental, and has only been tried in Chromium.

    stet run --watch    # serves it at http://127.0.0.1:8080
    stet test           # runs the tests, some of them in Chromium
    stet prove          # proves the claims
    stet release        # writes the site to site/dist

## Using it

- **Story.** Type a sentence, press Enter, and write its free translation. Choose a word to confirm
  one of its readings. For a word marked “?”, cut it between its letters and add the missing parts
  there. Pasted rows become lines, and a line's “…” menu splits a paragraph into sentences.
- **Dictionary.** Search and change the stems and endings, or import them from a spreadsheet.
- **Ending order.** Drag the groups of endings into order, and say which kinds of word each goes on.
  A word takes at most one ending from each group.
- **Print.** Print the story, with or without its parts, or copy it as aligned plain text.
- **The language menu** starts your own language, sets its special letters, and saves or opens a
  copy. Clearing the browser's data erases everything, so save a copy often.

## The rules that it keeps

**Every part has exactly one meaning beneath it, and the two wrap together.** A meaning is a field
of its part, and the two are drawn as one box.

- Proved: the parts that are worked out for a word spell that word, and each has one label with no
  space or hyphen in it. Plain text only wraps between whole columns, and loses none.
- Tested: that the columns line up. Chromium measures them at a few widths, on the screen and with
  the print styles, and the plain text is checked on generated sentences.

**Unknown parts are never given a guessed meaning.**

- Proved: the readings that are found are exactly those that the dictionary and the ending order
  allow. An unconfirmed word gets one of those if there is one, and otherwise a single “?”. It's only
  called “one reading” if there's no other, and “confirmed” if it has a confirmed reading.
- Tested: the form for adding parts, where a part that's left blank stays “?”, and the import, which
  leaves out a row that has no meaning or type.

**A confirmed reading is never replaced when the dictionary changes.** It's kept in the story as a
copy of its parts and meanings. A padlock shows when the dictionary has come to differ.

- Proved: with any dictionary at all, a story's confirmed words are glossed as they were confirmed.
  Confirming a line's words, or one word throughout a line, leaves those that are confirmed already.
  When an edited line's words are matched with its old ones, each confirmed reading is kept or set
  aside, and none is changed or copied.
- Tested: that it's kept on the right one of two identical words, and through splitting a line,
  Undo, a reload and a saved copy.

The proofs are about the functions in site/src/rules. Finding the words in a sentence, editing the
dictionary, saving, and all that the page draws are only tested.

## Choices where the brief is silent

- A word that only partly matches is unknown as a whole, since a stem that it seems to start with
  may be a coincidence. The page suggests where to cut it, and a person decides.
- A word with several readings shows the one with the longest stem, with a number on the screen and
  a † on paper, until someone chooses.
- A person may confirm a reading that breaks the ending order. The form warns of that before it adds
  such parts to the dictionary.
- A confirmed word that's respelled or deleted gets its reading back if it's typed again before the
  cursor leaves the line. A word that's moved to another line has to be confirmed again.
- Capitals make no difference. An apostrophe is a letter unless it's a quotation mark, and a full
  stop or a colon between letters is part of the word. A typed hyphen marks the end of a part,
  unless the dictionary has it inside one.
- There are no prefixes or sound changes, and no group is compulsory. Enter each spelling of an
  ending separately.
- Opening a copy adds a separate language, and never merges. If two tabs change the same story or
  dictionary at the same moment, the later save wins. Another tab's change clears Undo.

## The code

In site/src, rules/ has the types, the plain functions and their claims, state/ has what's saved and
selected, and views/ draws it. The page's tests are beside app.stet. saved/ records the layout of
saved data, so that a later version can still read it.

The page uses Stet's look, data_table, sortable, undo, uploads, icons, dialog, toasts, tabs, menus,
tooltips, shortcuts and list_keys. It leaves out three parts that might have fitted:

- panes, since the story has to scroll with the page, and the word panel becomes a sheet on a phone.
- combobox and its MultiSelect, since each choice is among a handful that are better all in view.
- dialog's Sheet for the word panel, since that's modal and the story has to stay within reach.
