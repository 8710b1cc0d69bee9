// The words of a statement in SQL, or of a piece of one.
import scan

pub type Kind =
  | name       // or a keyword, or a number
  | quoted     // a text
  | parameter  // such as `?`, `%s` or `:score`
  | mark

// `word` is in lower case, and has no quotes if it's a name. `depth` counts the parentheses that
// are around it.
// A parameter is `written` as its name, or else as its number from 1.
pub data Token { kind: Kind, word: Text, depth: Int, written: Text }

const name_bytes = ascii_set_where(c => c.is_letter() or c.is_digit() or c == '_')
const comments = scan.Comments { line: "--", open: "/*", close: "*/" }

fn eat_name(edit scanner: scan.Scanner) -> Text {
  scanner.eat_chars_while(c => Int(c) > 127 or name_bytes.has(u8(Int(c))))
}

// What's between these marks. A piece may end before the second.
fn eat_between(edit scanner: scan.Scanner, open: Str, close: Str) -> Text? {
  if not scanner.eat(open) { return none }

  inside = Text(scanner.eat_until_text(close))
  _ = scanner.eat(close)
  inside
}

// Returns its kind and its word, which for a parameter is any name or number that it has.
fn eat_token(edit scanner: scan.Scanner) -> (Kind, Text) {
  if eat_between(edit scanner, "'", "'") is some(text) { return (:quoted, "'{text}'") }
  for (open, close) in [("\"", "\""), ("`", "`"), ("[", "]")] {
    if eat_between(edit scanner, open, close) is some(name) { return (:name, name) }
  }

  if eat_between(edit scanner, "%(", ")s") is some(name) { return (:parameter, name) }
  if scanner.eat("%s") { return (:parameter, "") }
  if scanner.eat("::") { return (:mark, "::") }
  for mark in ["?", ":", "@", "$"] {
    if scanner.eat(mark) { return (:parameter, eat_name(edit scanner)) }
  }

  name = eat_name(edit scanner)
  if name.is_empty() { (:mark, "{scanner.next() else ' '}") } else { (:name, name) }
}

// The comments are left out.
pub fn of(text: Str) -> List<Token> {
  var scanner = scan.new(text, comments), tokens = List<Token>(), depth = 0, marks = 0
  while scanner.skip_to_token() is not none {
    var (kind, written) = eat_token(edit scanner)
    if kind is :parameter and written.is_empty() {
      marks += 1
      written = "{marks}"
    }

    if kind is :mark and written == ")" { depth -= 1 }
    word = if kind is :parameter { ":{written}" } else { written }
    tokens.push(Token { kind, word: word.lower_ascii(), depth, written })
    if kind is :mark and written == "(" { depth += 1 }
  }

  tokens
}

// It's empty if there's none. An opening parenthesis is passed over.
pub fn first_word(text: Str) -> Text {
  var scanner = scan.new(text, comments)
  while scanner.eat_token("(") {}

  eat_name(edit scanner).lower_ascii()
}

pub fn text_of(tokens: [Token]) -> Text { tokens.map(token => token.word[..]).join(" ") }

// The position of the first of these words that's at this depth, or else the size.
pub fn find(tokens: [Token], depth: Int, words: [Str]) -> Int {
  tokens.find_where(token => token.depth == depth and words.has(token.word)) else tokens.size
}

// The items of a list whose commas are at this depth.
pub fn split(tokens: [Token], depth: Int) -> List<List<Token>> {
  tokens.split_where(token => token.depth == depth and token.word == ",").map(item => copy item)
}

fn words(text: Str) -> Text { text_of(of(text)) }

test words {
  "SELECT*FROM a -- it's\n/* all */;" => "select * from a ;"
  `'--' "Date of Birth" [É]`          => "'--' date of birth É"
  "?, ?2, :Id, %s, %(id)s, a::int"    => ":1 , :2 , :id , :2 , :id , a :: int"
  "x = 'cut"                          => "x = 'cut'"
  "x /* cut"                          => "x / * cut"
}

test "any text has tokens" (text: Text) { expect of(text).size <= text.size }
