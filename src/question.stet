// A question asks whether a visitor used one trail or one page of the guide. It's the same question
// in every version that gives it the same kind and name, wherever it comes in the list.

pub const max_name_size = 64

pub type Kind = trail | page
pub type Name = Text where is_name(it)

pub data Question { kind: Kind, name: Name }

fn is_name(text: Str) -> Bool {
  1 <= text.size <= max_name_size and text.bytes.all(byte => byte is 'a'..='z' | '0'..='9' | '-')
}

// Reads a word such as "trail:rim-loop".
pub fn parse(word: Str) -> Question? {
  (kind, name) = word.cut(':')
  Question { kind: try Kind.from_name(kind), name: try Name.of(try name) }
}

pub fn Question.word(self) -> Text { "{@kind.name}:{@name}" }

expect parse("trail:rim-loop") == Question { kind: :trail, name: "rim-loop" }
expect parse("page:{"9".repeat(64)}")?.word() == "page:{"9".repeat(64)}"

expect parse(each("rim", "road:rim", "trail:", "trail:Rim", "page:a:b", "page:{"9".repeat(65)}"))
  is none
