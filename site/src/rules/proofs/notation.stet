// Why written words read back.
part of notation

spec fn word_for(name: [u8], length: Int) -> [u8] { name + [':'] + signed_decimal(length) }

// The words that `write` has yet to write, when it has reached this step.
spec fn words_for(notes: [Note], step: Int) -> [[u8]] {
  note = notes.first() else return []
  from_note = [word_for(pitch_names[note.pitch], note.length)] + words_for(notes[1..], note.end())
  if note.start > step { [word_for("-", note.start - step)] + from_note } else { from_note }
}

pub spec fn is_one_word(word: [u8]) -> Bool {
  word.size > 0 and every byte in word { byte > ' ' }
}

proof fn word_reads_back(name: [u8], length: Int) {
  require is_one_word(name) and not name.has(':') and 1 <= length <= step_count
  claim name_in(word_for(name, length)) == name
  claim length_in(word_for(name, length)) == length
  claim is_one_word(word_for(name, length))

  cut_join(name, ':', signed_decimal(length))
}

proof fn names_are_plain(pitch: Pitch) {
  claim is_one_word(pitch_names[pitch]) and not pitch_names[pitch].bytes.has(':')
  claim pitch_names[pitch] != "-"
  claim every other: Pitch {
    if pitch_names[other] == pitch_names[pitch] { other == pitch }
  }
}

proof fn written_words_make_sense(notes: [Note], step: Int) {
  require 0 <= step and are_in_sequence(notes) and every note in notes { step <= note.start }
  claim is_score(words_for(notes, step), step)
  claim every note: Note {
    names_note(words_for(notes, step), step, note) == notes.has(note)
  }

  claim every word in words_for(notes, step) { is_one_word(word) }

  if notes.first() is some(first) {
    written_words_make_sense(notes[1..], first.end())
    names_are_plain(first.pitch)
    word_reads_back(pitch_names[first.pitch], first.length)
    if first.start > step { word_reads_back("-", first.start - step) }
  }
}

pub proof fn joined_words_come_apart(words: [[u8]]) {
  require every word in words { is_one_word(word) }
  claim words.join(" ").word_list() == words

  if words.size > 1 {
    joined_words_come_apart(words[1..])
    join_from_the_front(words)
    first_word_comes_off(words[0], words[1..].join(" "))
  }
}

proof fn join_from_the_front(words: [[u8]]) {
  require words.size > 1
  claim words.join(" ") == words[0] + " " + words[1..].join(" ")

  if words.size > 2 { join_from_the_front(words[..words.size - 1]) }
}

proof fn first_word_comes_off(word: [u8], rest: [u8]) {
  require is_one_word(word)
  claim (word + " " + rest).word_list() == [word] + rest.word_list()

  leading_space_is_skipped(rest)
  prove (word + " " + rest).word_start(0) == 0
  prove (word + " " + rest).word_end(1) == word.size
  prove (word + " " + rest)[word.size..] == [' '] + rest
}

proof fn leading_space_is_skipped(text: [u8]) {
  claim ([' '] + text).word_list() == text.word_list()

  spaced = [' '] + text
  start = text.word_start(0)
  prove spaced.word_start(0) == start + 1
  if start < text.size {
    end = text.word_end(start + 1)
    prove spaced.word_end(start + 2) == end + 1
    prove spaced[end + 1..] == text[end..] and spaced[start + 1..end + 1] == text[start..end]
  }
}
