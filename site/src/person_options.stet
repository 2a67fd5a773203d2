// People, as the pickers of marshals and captains offer them.
import text_search
import widgets/combobox { Option }
import ../../src/people { Person }

// Two people can have the same name, so the label has their address too.
fn as_option(person: Person) -> Option {
  Option { value: person.id, label: "{person.name} ({person.email})" }
}

pub fn option_for(everyone: [Person], id: Str) -> Option? {
  as_option(try everyone.first_where(person => person.id == id))
}

pub fn options_matching(everyone: [Person], search: Str) -> List<Option> {
  var options = everyone
    .filter(person => not person.is_disabled)
    .map(as_option)
    .filter(option => text_search.contains(option.label, search))

  options.truncate(50)
  options
}
