// The questions that one version of the guide asks.
import server/store
import ./question { Question }

pub const max_questions = 500  // A report then fits in a datagram that no network has to split.

pub type Version = u32

// A report gives its answers in the order of these questions.
pub type Questions = List<Question> where 1 <= it.size <= max_questions and has_no_repeats(it)

fn has_no_repeats(questions: [Question]) -> Bool { Set.of(questions).size == questions.size }

pub type Questionnaire { pub readonly questions: Questions }

pub Questionnaire is store.Row

pub fn Questionnaire.new(take questions: Questions) -> Questionnaire { Questionnaire { questions } }

pub fn parse_version(word: Str) -> Version? { Version.of(try word.parse_digits(10)) }
