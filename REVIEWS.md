# Reviews

## 2027-01-09, of d485132

I read the code, and drove the built page in Chromium with real keys and clicks. I tried the
ticket's six cases, editing around confirmed words, Undo, two tabs, 20 odd imports, odd punctuation
and letters, an input method, adding parts in place, reordering groups, the print styles and plain
text, a copy that's cut short or opened twice, a full disk, a paste of 2,000 rows, and 20 stories of
500 confirmed lines. I found three bugs. Each one's steps start from the sample, Sovemi.

### 1. Backspacing up to a confirmed word loses its reading, or confirms it with another word's

- **Input.** In a new story, type `hanota nomeli, hanota luvelem`. Confirm the first `hanota` as
  fire-at and the second as cook-PAST. Put the caret just before the second, and press Backspace 15
  times, which leaves `hanota luvelem`. Then press End and type `, hanota nomeli`.
- **Right answer.** The `hanota` before `luvelem` is confirmed as cook-PAST after both steps. None
  of its letters was deleted. README.md says "A confirmed reading stays on its own word while the
  line is edited", and that a word "that's only respelled where it stands gets its own back as soon
  as it's mended". Selecting the same 15 characters and deleting them at once does give this.
- **What it did.** After the Backspaces, that word is “to choose”. After the typing it's **confirmed
  as fire-at**, which nobody chose for it, and the new `hanota` is confirmed as cook-PAST. There's
  no warning, and it's the same after a reload.
- The reading is also lost if the erased `hanota` was never confirmed, if the words after a
  confirmed one are erased with Delete, or if the words before it are selected with their last
  space and typed over. It isn't lost if the erased words have none of its spelling.

### 2. Language settings are saved onto another language

- **Input.** Start a language called Mine, and open its Language settings. In a second tab, delete
  Mine. Back in the first tab, where the form is still open, press Save.
- **Right answer.** The form closes or refuses, and no other language changes. It was Mine's form,
  and the page doesn't let the sample be renamed, so that it never calls a real language invented.
- **What it did.** It renamed the sample. The page says "Mine is an invented language. It was made
  up for this sample", over Sovemi's stories. After a reload that can't be put right, since the
  sample's name field is disabled. When a real language was first in the list, that one silently got
  Mine's name, special letters and colon box.

### 3. Looking at another tab in the middle of a correction loses the word's reading

- **Input.** Type `omi hanota`, and confirm `hanota` as cook-PAST. Go to the end of the line and
  press Backspace. Switch to another browser tab, as if to check the spelling, come back, and type
  `a`.
- **Right answer.** It's confirmed again, as it is without the switch. README.md says that a word
  "gets its reading back if it's typed again before the cursor leaves the line", and the cursor
  hasn't moved.
- **What it did.** The word is “to choose”, with no notice. Two Undos bring the reading back.

### For the owner to decide

- **Typing slows as the grammar grows.** With 20 stories of 500 confirmed lines, a key in one of
  them took 42 ms with the test's 6 endings. With 200 prefixes and endings in 12 groups it took about
  175 ms, even in a translation, which a typist would feel. A new story stayed near 10 ms. Is that
  still "quick"?
- **Two tabs that save one story at the same moment lose a change,** as README.md says. I changed a
  different line's translation in each by script, and one was lost with no notice. One person would
  hardly manage it by hand.
- **Earlier work can lose a confirmed reading to an edit elsewhere in its line,** as README.md says.
  I opened a copy from before the boxes, with the stem `wa'a` and a confirmed `‘Hanota’ kota`. Typing
  a full stop after `kota` turned `‘Hanota’` into “?”, with no notice.
- **The import takes swapped columns unless a heading gives them away.** `English,Word,Type` over
  `grandmother,omi,noun` is "1 new, 0 left out", and adds the stem `grandmother`, meaning "omi". The
  form shows no entry before it adds them. Undo takes them out again.
