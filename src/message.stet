// What the sign is to say.

// One character of a message.
pub data Symbol { letter: Char, starts_word: Bool }

pub data Message { symbols: List<Symbol> }

pub fn Message.new(words: [Text]) -> Message {
  claim is_typed_as(result, words)

  Message { symbols: spell_out(words) }
}

pub spec fn is_typed_as(message: Message, words: [Text]) -> Bool {
  message.symbols == symbols_of(words)
}

fn spell_out(words: [Text]) -> List<Symbol> {
  claim result == symbols_of(words)

  words.flat_map(word => spell_out_word(word.char_list()))
}

fn spell_out_word(chars: [Char]) -> List<Symbol> {
  claim result == symbols_of_word(chars)

  List.filled_by(chars.size, i => Symbol { letter: chars[i], starts_word: i == 0 })
}

spec fn symbols_of(words: [Text]) -> [Symbol] {
  words.flat_map(word => symbols_of_word(word.chars.remaining()))
}

spec fn symbols_of_word(chars: [Char]) -> [Symbol] {
  range_list(0, chars.size).map(i => Symbol { letter: chars[i], starts_word: i == 0 })
}
