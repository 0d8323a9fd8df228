// Why written words read back.
part of notation

spec fn word_for(name: [u8], length: Int) -> [u8] { name + [':'] + signed_decimal(length) }

// The words that `write` has yet to write, when it has reached this step.
spec fn words_for(notes: [Note], step: Int, spelling: Spelling) -> [[u8]] {
  note = notes.first() else return []
  from_note = [word_for(written_name(note.pitch, spelling), note.length)]
    + words_for(notes[1..], note.end(), spelling)
  if note.start > step { [word_for("-", note.start - step)] + from_note } else { from_note }
}

pub spec fn is_one_word(word: [u8]) -> Bool {
  word.size > 0 and every byte in word { byte > ' ' }
}

proof fn word_reads_back(name: [u8], length: Int) {
  require is_one_word(name) and not name.has(':') and 1 <= length <= step_count
  claim name_in(word_for(name, length)) == name
  claim length_in(word_for(name, length)) == length
  claim is_one_word(word_for(name, length))
}

proof fn written_words_make_sense(notes: [Note], step: Int, spelling: Spelling) {
  require 0 <= step and are_in_sequence(notes) and every note in notes { step <= note.start }
  claim is_score(words_for(notes, step, spelling), step)
  claim every note: Note {
    names_note(words_for(notes, step, spelling), step, note) == notes.has(note)
  }

  claim every word in words_for(notes, step, spelling) { is_one_word(word) }

  if notes.first() is some(first) {
    written_words_make_sense(notes[1..], first.end(), spelling)
    word_reads_back(written_name(first.pitch, spelling), first.length)
    if first.start > step { word_reads_back("-", first.start - step) }
  }
}

pub proof fn joined_words_come_apart(words: [[u8]]) {
  require every word in words { is_one_word(word) }
  claim words.join(" ").word_list() == words

  if words.size > 1 { joined_words_come_apart(words[1..]) }
}
