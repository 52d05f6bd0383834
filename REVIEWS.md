# Reviews

Bugs 1 to 4 and 6 have since been mended. README.md gives the other findings under Limits.

## 2027-01-09, of d485132

I read the code, and drove the built page in Chromium with real keys and clicks. I tried the
ticket's six cases, editing around confirmed words, Undo, two tabs, 20 odd imports, odd punctuation
and letters, an input method, adding parts in place, reordering groups, the print styles and plain
text, a copy that's cut short or opened twice, a full disk, a paste of 2,000 rows, and 20 stories of
500 confirmed lines. I found three bugs. Each one's steps start from the sample, Sovemi.

### 1. Backspacing up to a confirmed word loses its reading, or confirms it with another word's

- **Input.** In a new story, type `hanota nomeli, hanota luvelem`. Confirm the first `hanota` as
  fire-at and the second as cook-PAST. Put the caret just before the second, and press Backspace 15
  times, which leaves `hanota luvelem`. Then press End and type `, hanota nomeli`.
- **Right answer.** The `hanota` before `luvelem` is confirmed as cook-PAST after both steps. None
  of its letters was deleted. README.md says "A confirmed reading stays on its own word while the
  line is edited", and that a word "that's only respelled where it stands gets its own back as soon
  as it's mended". Selecting the same 15 characters and deleting them at once does give this.
- **What it did.** After the Backspaces, that word is “to choose”. After the typing it's **confirmed
  as fire-at**, which nobody chose for it, and the new `hanota` is confirmed as cook-PAST. There's
  no warning, and it's the same after a reload.
- The reading is also lost if the erased `hanota` was never confirmed, if the words after a
  confirmed one are erased with Delete, or if the words before it are selected with their last
  space and typed over. It isn't lost if the erased words have none of its spelling.

### 2. Language settings are saved onto another language

- **Input.** Start a language called Mine, and open its Language settings. In a second tab, delete
  Mine. Back in the first tab, where the form is still open, press Save.
- **Right answer.** The form closes or refuses, and no other language changes. It was Mine's form,
  and the page doesn't let the sample be renamed, so that it never calls a real language invented.
- **What it did.** It renamed the sample. The page says "Mine is an invented language. It was made
  up for this sample", over Sovemi's stories. After a reload that can't be put right, since the
  sample's name field is disabled. When a real language was first in the list, that one silently got
  Mine's name, special letters and colon box.

### 3. Looking at another tab in the middle of a correction loses the word's reading

- **Input.** Type `omi hanota`, and confirm `hanota` as cook-PAST. Go to the end of the line and
  press Backspace. Switch to another browser tab, as if to check the spelling, come back, and type
  `a`.
- **Right answer.** It's confirmed again, as it is without the switch. README.md says that a word
  "gets its reading back if it's typed again before the cursor leaves the line", and the cursor
  hasn't moved.
- **What it did.** The word is “to choose”, with no notice. Two Undos bring the reading back.

### For the owner to decide

- **Typing slows as the grammar grows.** With 20 stories of 500 confirmed lines, a key in one of
  them took 42 ms with the test's 6 endings. With 200 prefixes and endings in 12 groups it took about
  175 ms, even in a translation, which a typist would feel. A new story stayed near 10 ms. Is that
  still "quick"?
- **Two tabs that save one story at the same moment lose a change,** as README.md says. I changed a
  different line's translation in each by script, and one was lost with no notice. One person would
  hardly manage it by hand.
- **Earlier work can lose a confirmed reading to an edit elsewhere in its line,** as README.md says.
  I opened a copy from before the boxes, with the stem `wa'a` and a confirmed `‘Hanota’ kota`. Typing
  a full stop after `kota` turned `‘Hanota’` into “?”, with no notice.
- **The import takes swapped columns unless a heading gives them away.** `English,Word,Type` over
  `grandmother,omi,noun` is "1 new, 0 left out", and adds the stem `grandmother`, meaning "omi". The
  form shows no entry before it adds them. Undo takes them out again.

## 2027-01-09, a second review, of 766d371

The code is as it was in the review above, so bugs 1 to 3 stand, and I've numbered on from them. I
looked where that one didn't, in the built page in Chromium, and found three more bugs. Each one's
steps start from the sample, Sovemi.

I found nothing wrong in double clicks, Ctrl+Z inside a dialog, dragging groups on both sides of the
stem, the dictionary's search, dark mode, or a tab that comes back after being frozen or left. Nor
did I in “Might be” on very long words and with 210 prefixes and endings, or in exporting 5,000
entries and reading them back. A copy of 37 MB opened and was saved again with the same stories. So
did the work of 20 runs of 260 random presses and edits, which was also the same after a reload, and
after undoing and redoing every step.

### 4. A confirmation that was undone comes back on a newly typed word, even in another story

- **Input.** In a new story, type `hanota`, and confirm it as fire-at. Click in the line, and erase
  the word. Press Ctrl+Z three times. That brings the word back, unconfirms it, and leaves the line
  empty. Then type `Omine luvelem hanota.`
- **Right answer.** `hanota` is cook-PAST and “to choose”, with a † on paper. Its only confirmation
  was undone, and the ticket says "Only a person confirms a word". After three presses of the Undo
  button instead, the word is “to choose”.
- **What it did.** `hanota` is **confirmed as fire-at**, with no notice. It has no † in the plain
  text, and is still confirmed after a reload. It counts too, so “The dog and the fish” now has
  fire-at over "Grandmother cooked the fish".
- It can reach another story. Start a story, give it only the title A, and then do the steps above
  in a second new story, with a fourth Ctrl+Z. That goes back to A. A `hanota` that's typed there is
  confirmed as fire-at, though nothing was ever confirmed in A.
- The line needn't be empty. It also happens to a `hanota` that was added to an earlier sentence.

### 5. Pasting several rows in front of a sentence loses its first word's reading

- **Input.** In a new story, type `Hanota kota.`, and confirm `Hanota` as fire-at. Click in the
  line, and press Home. Paste the two rows `Dovu rusili.` and `Omi nomeli.`, with no line break after
  the second. That leaves `Omi nomeli.Hanota kota.`, so press Space or Shift+Enter to part them.
- **Right answer.** `Hanota` is confirmed as fire-at. None of its letters changed, and the cursor
  never left its sentence. README.md says "A confirmed reading stays on its own word while the line
  is edited". It does stay if only `Omi nomeli.` is pasted, or if the rows end in a line break.
- **What it did.** `Hanota` is “to choose” and shows **cook-PAST**, with no notice. Undoing the paste
  brings the reading back.
- Pasting the same rows at the end of `Omi hanota.` loses the last word's reading in the same way.

### 6. In a long story, “Next word to check” leaves the word out of sight

- **Input.** In a new story, paste 40 rows. The 25th is `Omine luvelem hanota.`, and all the others
  are `Omi pelavami sefasu yendota, dovukine luvebo belasu rusidota.` Reload, or go to another story
  and back. Press “Next word to check”.
- **Right answer.** Line 25 comes into view, as it does in such a story of 29 lines. The panel says
  "Choose the one that's meant here", and shows neither the sentence nor its number.
- **What it did.** In a window of 1280 by 800 it stopped at lines 22 to 24, with `hanota`'s panel
  beside them and all of line 25 below the window. It misses at 1920 by 1000 too, and at 390 by 844
  the word is behind the panel. In a story of 300 longer lines it missed each of four words in turn.
  It finds a word that it has been to before, or one among lines that are too short to wrap.

### More for the owner to decide

- **A mark that the page doesn't know cuts a word, and the piece gets a stem's meaning.** `ko[va]su`,
  `ko(va)` and `ko´va` each show "stone" under `ko`, as “one reading”, and `yen~yenta` is two words.
  Even with both boxes ticked, `ko´` and `ko꞉` (U+A789, the colon that's made for spellings) are
  "stone", where `ko'` and `ko:` are “?”. Do the archive's transcripts use brackets or these marks?
- **Any change in another tab clears Undo,** as README.md says, even one to another language. I
  deleted a story and then started a language in a second tab, and Undo couldn't bring the story back.
- **If another tab deletes the open story, the cursor stays in line 1 of the story that takes its
  place.** My next keys went into “The dog and the fish”, with no notice, and cleared the Undo that
  the other tab needed.
- **On a phone or an upright tablet, the readings move up by 36 pixels when one is confirmed.** Their
  order stays, but the ticket's reason for that is "so that nothing moves as I choose". A double tap
  did no harm.
- **The import also takes swapped columns under headings that do give them away,** if those are
  `meaning,part,kind`, or if a title or a row of empty cells is above `meaning,part,type`. It lists
  the headings as a row that's left out, and offers `dog,dovu,noun` as "1 new".
