// The apostrophe and the colon, which one spelling uses as letters and another as punctuation. In
// this program, only those two are called marks.
import json { Json }

// Which of them are letters in a language. These are the two boxes in its settings.
pub data Marks is Json { apostrophe: Bool = false, colon: Bool = false }

pub const both_marks = Marks { apostrophe: true, colon: true }

pub fn Marks.has(self, c: Char) -> Bool {
  (@apostrophe and is_apostrophe(c)) or (@colon and c == ':')
}

// ʼ (U+02BC) isn't among these, since it's always a letter.
pub fn is_apostrophe(c: Char) -> Bool { c is '\'' | '‘' | '’' }
