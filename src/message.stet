// What the sign is to say, and the marks that tie its words and end its phrases and phases.

// What may stand between two words. It isn't drawn.
pub table Mark | typed: Str {
  tie          | "~"
  phrase       | "|"
  phase        | "||"
}

// One character of a message, and any mark that's before it.
pub data Symbol { letter: Char, starts_word: Bool, mark: Mark? = none }
  where starts_word or mark is none

const most_phases = 3

pub type PhaseCount = Int where 1 <= it <= most_phases

pub data Message { symbols: List<Symbol>, phase_limit: PhaseCount }

pub type Mistake =
  | no_word_before(Mark)
  | no_word_after(Mark)
  | no_word_between(Mark, Mark)
  | too_many_phases(needed: Int, allowed: Int)

pub fn Mistake.describe(self) -> Text {
  match self {
    :no_word_before(mark) => "the mark {mark.typed} has no word before it"
    :no_word_after(mark) => "the mark {mark.typed} has no word after it"
    :no_word_between(a, b) => "the marks {a.typed} and {b.typed} have no word between them"
    :too_many_phases(needed, allowed) =>
      "the || marks make {needed} phases, but the limit is {allowed}"
  }
}

// Takes what was typed, split at white space, and any limit that was given on the phases.
pub fn Message.parse(parts: [Text], phases: PhaseCount?) -> Message {
  claim if succeeds { is_typed_as(result, parts, phases) }
  claim succeeds == is_well_marked(symbols_of(parts), phases else 3)

  symbols = read_marks(spell_out(parts))
  needed = 1 + symbols.count(symbol => symbol.mark == :phase)
  allowed = phases else most_phases
  if needed > allowed { fail Mistake.too_many_phases(needed, allowed) }
  Message { symbols, phase_limit: phases else needed }
}

pub spec fn is_typed_as(message: Message, parts: [Text], phases: PhaseCount?) -> Bool {
  typed = symbols_of(parts)
  needed = 1 + message.symbols.count(symbol => symbol.mark == :phase)
  message.symbols == drawn(typed, typed.size)
    and message.phase_limit == (phases else needed)
    and message.phase_limit >= needed
}

spec fn is_well_marked(typed: [Symbol], phase_limit: Int) -> Bool {
  (every i in 0..typed.size { not is_misplaced(typed, i) })
    and drawn(typed, typed.size).count(symbol => symbol.mark == :phase) < phase_limit
}

// Takes a symbol for each character that was typed, and returns those that are drawn.
fn read_marks(typed: [Symbol]) -> List<Symbol> {
  claim if succeeds { result == drawn(typed, typed.size) }
  claim succeeds == every i in 0..typed.size { not is_misplaced(typed, i) }

  var symbols = List<Symbol>(), at = 0
  while at < typed.size {
    invariant 0 <= at <= typed.size and not is_in_mark(typed, at - 1) and not is_escaped(typed, at)
    invariant symbols == drawn(typed, at)

    mark = mark_at(typed, at)
    if mark is some(found) {
      if at == 0 { fail Mistake.no_word_before(found) }
      at += found.typed.size
      prove drawn(typed, at) == symbols
      if at == typed.size { fail Mistake.no_word_after(found) }
      if mark_at(typed, at) is some(next) { fail Mistake.no_word_between(found, next) }
    }

    prove mark == mark_ending_at(typed, at - 1) and not is_in_mark(typed, at)
    starts_word = typed[at].starts_word or mark is not none
    if typed[at].letter == '\\' and touching(typed, at) is some('|' | '~') { at += 1 }
    symbols.push(Symbol { letter: typed[at].letter, starts_word, mark })
    at += 1
  }

  symbols
}

fn mark_at(typed: [Symbol], at: Int) -> Mark? {
  match typed[at].letter {
    '~' => :tie
    '|' => if touching(typed, at) == '|' { :phase } else { :phrase }
    else => none
  }
}

// Returns the next character, unless white space comes first.
fn touching(typed: [Symbol], at: Int) -> Char? {
  next = try typed.get(at + 1)
  if next.starts_word { none } else { next.letter }
}

fn spell_out(words: [Text]) -> List<Symbol> {
  claim result == symbols_of(words)

  words.flat_map(word => spell_out_word(word.char_list()))
}

fn spell_out_word(chars: [Char]) -> List<Symbol> {
  claim result == symbols_of_word(chars)

  List.filled_by(chars.size, i => Symbol { letter: chars[i], starts_word: i == 0 })
}

spec fn symbols_of(words: [Text]) -> [Symbol] {
  words.flat_map(word => symbols_of_word(word.chars.remaining()))
}

spec fn symbols_of_word(chars: [Char]) -> [Symbol] {
  range_list(0, chars.size).map(i => Symbol { letter: chars[i], starts_word: i == 0 })
}

// The symbols that the first characters stand for: all but the marks and the escaping backslashes.
spec fn drawn(typed: [Symbol], count: Int) -> [Symbol] {
  i = count - 1
  if not (0 <= i < typed.size) { return [] }
  if is_in_mark(typed, i) or is_escaped(typed, i + 1) { return drawn(typed, i) }
  start = if is_escaped(typed, i) { i - 1 } else { i }
  mark = mark_ending_at(typed, start - 1)
  starts_word = typed[start].starts_word or mark is not none
  drawn(typed, i) + [Symbol { letter: typed[i].letter, starts_word, mark }]
}

spec fn is_escaped(typed: [Symbol], i: Int) -> Bool {
  0 < i < typed.size
    and typed[i].letter is '|' | '~'
    and typed[i - 1].letter == '\\'
    and not typed[i].starts_word
}

spec fn is_in_mark(typed: [Symbol], i: Int) -> Bool {
  0 <= i < typed.size and typed[i].letter is '|' | '~' and not is_escaped(typed, i)
}

spec fn mark_ending_at(typed: [Symbol], i: Int) -> Mark? {
  if not is_in_mark(typed, i) { return none }
  if typed[i].letter == '~' { return :tie }
  if is_second_bar(typed, i) { :phase } else { :phrase }
}

spec fn is_second_bar(typed: [Symbol], i: Int) -> Bool {
  is_in_mark(typed, i - 1)
    and is_in_mark(typed, i)
    and typed[i - 1].letter == '|'
    and typed[i].letter == '|'
    and not typed[i].starts_word
}

// The character is in a mark that's first, or last, or just after another.
spec fn is_misplaced(typed: [Symbol], i: Int) -> Bool {
  start = if is_second_bar(typed, i) { i - 1 } else { i }
  is_in_mark(typed, i) and (i == 0 or i == typed.size - 1 or is_in_mark(typed, start - 1))
}
