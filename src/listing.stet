// Decides which trails or pages have a row, in a ranking or in a comparison.
import ./question { Kind, Name, Question }
import ./questionnaire { Questionnaire }

// Returns the names that a table has rows for, in alphabetical order.
pub fn names_listed(kind: Kind, versions: [Questionnaire], hidden: Set<Question>) -> List<Name> {
  claim every name: Name {
    result.count_of(name)
      == if is_listed(Question { kind, name }, versions, hidden) { 1 } else { 0 }
  }

  names_asked(kind, versions).filter(name => not hidden.has(Question { kind, name }))
}

pub spec fn is_listed(asked: Question, versions: [Questionnaire], hidden: Set<Question>) -> Bool {
  is_asked(asked, versions) and not hidden.has(asked)
}

// Returns them in alphabetical order.
fn names_asked(kind: Kind, versions: [Questionnaire]) -> List<Name> {
  claim every name: Name {
    result.count_of(name) == if is_asked(Question { kind, name }, versions) { 1 } else { 0 }
  }

  var names = Set<Name>()
  for done, version in versions {
    invariant every name: Name {
      names.has(name) == is_asked(Question { kind, name }, versions[..done])
    }

    for position, asked in version.questions {
      invariant every name: Name {
        names.has(name)
          == (is_asked(Question { kind, name }, versions[..done])
            or version.questions[..position].has(Question { kind, name }))
      }

      if asked.kind == kind { names.add(asked.name) }
    }
  }

  prove every name: Name {
    names.keys().count_of(name) == if names.has(name) { 1 } else { 0 }
  }

  names.keys().sorted()
}

pub spec fn is_asked(asked: Question, versions: [Questionnaire]) -> Bool {
  any version in versions { version.questions.has(asked) }
}
